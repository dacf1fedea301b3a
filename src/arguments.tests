import ./refusal { Refusal }

test "a value is a word, or anything in quotes" {
  expect parse(`a=1  b="x  y=z" c= d="" e=x=\`).values() == ["1", "x  y=z", "", "", `x=\`]
}

test "any value reads back once its quotes and backslashes are escaped" (
  first: Text,
  second: Text,
) {
  quoted = [first, second].map(text => `"` + text.replace(`\`, `\\`).replace(`"`, `\"`) + `"`)
  expect parse("a={quoted[0]} b={quoted[1]}").values() == [first, second]
}

test "arguments that could be read in two ways are refused" {
  text = each("a", "=1", "a =1", "a=1 a=2", "a=x y", `a="x`, `a="x"b=1`, `a=x"`, `a="\n"`, `a="\"`)
  expect parse(text) fails Refusal { code: :bad, .. }
}
