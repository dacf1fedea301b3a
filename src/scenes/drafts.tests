// Sending and previewing a draft, and when one is refused or lost.
import server/scenarios { close }
import ./notices {
  ask_for_bills, bills_in_hindi, bills_reply_in_hindi, bills_source, hindi_translation, with_hindi,
}
import ./steps { prepare, publish, send, sign_in, sign_in_both, with_server }

with scenarios

// ## Previews

test "a draft goes live only once its examples have been shown" {
  with_server(() => {
    sign_in("asha")
    expect send("asha", bills_source) == "OK 0"
    expect send("asha", "PUBLISH") == "ERR mode send PREVIEW first"
    expect send("asha", "PREVIEW") == """
      OK 12 en
      EXAMPLE who=[who] n=1 fee=32345678.50
        Dear [who],
        1 bill: ₹3,23,45,678.50
      EXAMPLE who=[who] n=0 fee=32345678.50
        Dear [who],
        0 bills: ₹3,23,45,678.50
      EXAMPLE who=[who] n=2 fee=32345678.50
        Dear [who],
        2 bills: ₹3,23,45,678.50
      EXAMPLE who=[who] n=223456 fee=32345678.50
        Dear [who],
        2,23,456 bills: ₹3,23,45,678.50
      """
    expect send("reader", "SECTIONS") == "OK 0"

    expect send("asha", "PUBLISH") == "OK 0 1"
    expect send("asha", "PUBLISH") == "ERR mode there's no draft"
    expect send("reader", "SECTIONS") == "OK 1\ntax 1"
  })
}

const unfinished_bills = `{n, plural, =1 {One bill} one {TODO {n}} other {{n} bills}}`

test "PREVIEW shows a case that no count reaches, after its examples" {
  with_server(() => {
    sign_in("asha")
    expect send("asha", "SOURCE bills en n:count\n{unfinished_bills}\n.") == "OK 0"
    expect send("asha", "PREVIEW") == """
      OK 10 en
      EXAMPLE n=1
        One bill
      EXAMPLE n=0
        0 bills
      EXAMPLE n=2
        2 bills
      EXAMPLE n=123456
        1,23,456 bills
      UNUSED n=1
        TODO 1
      """
    expect send("asha", "PUBLISH\nMESSAGE bills n=1") == "OK 0 1\nOK 1 en\nOne bill"
  })
}

test "whether a case is unused depends on the language's rules" {
  with_server(() => {
    sign_in("asha")
    reached = send("asha", "SOURCE bills hi n:count\n{unfinished_bills}\n.\nPREVIEW")
    expect reached.contains("\nEXAMPLE n=0\n  TODO ०\n") and not reached.contains("UNUSED")

    template = unfinished_bills.replace("=1", `=0 {None} =1`)
    hidden = send("asha", "SOURCE bills hi n:count\n{template}\n.\nPREVIEW")
    expect hidden.contains("\nEXAMPLE n=0\n  None\n")
    expect hidden.ends_with("\nUNUSED n=0\n  TODO ०") and hidden.count("UNUSED") == 1
  })
}

// ## Templates that are refused

test "a new draft needs its own examples, and one that's refused leaves none to publish" {
  with_server(() => {
    sign_in("asha")
    prepare("asha", "SOURCE a en\nFirst\n.")
    expect send("asha", "SOURCE a en\nSecond\n.\nPUBLISH") == "OK 0\nERR mode send PREVIEW first"

    for (draft, refusal) in [
      ("SOURCE a\nx", "bad write SOURCE message language placeholders"),
      ("SOURCE a fr\nx", "missing that language isn't in LANGUAGES"),
      ("SOURCE a en n\nx", "bad write n:name, n:count or n:amount"),
      ("SOURCE a en n:name n:count\nx", "bad n comes twice"),
      ("SOURCE a en{" n:name".repeat(33)}\nx", "bad a message may have at most 32 placeholders"),
      ("SOURCE a en\nx\n}", `syntax line 2, column 1: this } closes nothing, so write \}`),
      ("SOURCE a en who:name\nx", `incomplete {who} isn't always shown`),
    ] {
      prepare("asha", "SOURCE a en\nFirst\n.")
      expect send("asha", "{draft}\n.\nPUBLISH") == "ERR {refusal}\nERR mode there's no draft"
    }
  })
}

test "a translation that's refused can't be published, and the one that's live stays" {
  with_hindi(() => {
    for (arguments, template, refusal) in [
      (
        "bills hi 1",
        `{n, plural, one {{n}} other {{n}}} {fee}`,
        `incomplete {who} isn't always shown`,
      ),
      (
        "bills hi 1",
        `{who} {n, plural, one {{n}} other {{n} {fee}}}`,
        `incomplete {fee} isn't always shown`,
      ),
      (
        "bills hi 1",
        `{who} {n, plural, other {{n}}} {fee}`,
        "incomplete the plural of n lacks the case one",
      ),
      ("bills hi 1", `{who} {n} {fee}`, "incomplete the count n needs a plural"),
      ("bills hi 2", bills_in_hindi, "changed the original is now revision 1"),
      ("bills en 1", bills_in_hindi, "bad en is the original, and not a translation"),
      ("fines hi 1", bills_in_hindi, "missing there's no message fines in tax"),
      ("bills hi -1", bills_in_hindi, "bad a revision is a whole number"),
      ("bills hi", bills_in_hindi, "bad write TRANSLATE message language revision"),
    ] {
      prepare("binu", hindi_translation)
      expect send("binu", "TRANSLATE {arguments}\n{template}\n.\nPUBLISH")
        == "ERR {refusal}\nERR mode there's no draft"
      expect send("reader", ask_for_bills) == bills_reply_in_hindi
    }
  })
}

test "a template is refused if some counts together would leave its notice blank" {
  with_server(() => {
    sign_in("asha")
    bills = `{n, plural, =0 {} one {{n} bill} other {{n} bills}}`
    fines = `{m, plural, =0 {} one {{m} fine} other {{m} fines}}`
    refusal = "ERR incomplete the notice could be blank"
    expect send("asha", "SOURCE due en n:count m:count\n{bills} {fines}\n.") == refusal

    worded = fines.replace(`=0 {}`, `=0 {no fines}`)
    expect publish("asha", "SOURCE due en n:count m:count\n{bills} {worded}\n.") == "OK 0 1"
    expect send("asha", "MESSAGE due n=0 m=0") == "OK 1 en\n no fines"

    expect send("asha", "TRANSLATE due hi 1\n{bills} {fines}\n.") == refusal
    expect send("asha", "TRANSLATE due hi 1\nबाकी: {bills} {fines}\n.") == "OK 0"
  })
}

test "a mark of direction or a soft hyphen isn't enough for a notice, but is kept in one" {
  with_server(() => {
    sign_in("asha")
    expect send("asha", "SOURCE note ur\n{each(" ", "\u{200f}")}\n.")
      == "ERR syntax line 1, column 1: the template is empty"

    hyphen = `{n, plural, =0 {X} one {{n}} other {{n}}}`.replace("X", "\u{ad}")
    expect send("asha", "SOURCE note ur n:count\n{hyphen}\n.")
      == "ERR incomplete the notice could be blank"

    expect publish("asha", "SOURCE note ur\n\u{200f}اردو\n.") == "OK 0 1"
    expect send("reader", "SECTION tax\nMESSAGE note") == "OK 0 tax\nOK 1 ur\n\u{200f}اردو"
  })
}

// ## How long a draft lasts

test "a draft is lost at DONE, EDIT or a disconnection, and no other editor can publish it" {
  with_server(() => {
    sign_in_both()
    prepare("asha", bills_source)
    expect send("binu", "PUBLISH") == "ERR mode there's no draft"

    match each("DONE", "disconnection", "EDIT") {
      "DONE" => expect send("asha", "DONE") == "OK 0"
      "disconnection" => close("asha")
      else => {}
    }

    sign_in("asha")
    expect send("asha", "PUBLISH") == "ERR mode there's no draft"
  })
}

test "a draft stays with the section that it was sent in" {
  with_server(() => {
    sign_in("asha")
    prepare("asha", bills_source)
    expect send("asha", "SECTION rail\nPUBLISH\nSECTIONS") == "OK 0 rail\nOK 0 1\nOK 1\ntax 1"
  })
}
