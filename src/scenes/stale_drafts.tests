// A draft is `changed` if what it replaces has changed since it was sent.
import server/scenarios
import ./notices {
  ask_for_bills, ask_for_due, bengali, bills_in_hindi, bills_reply_in_english, bills_source,
  carry_the_comma, Due, due_source, due_translation, hindi_for_may, hindi_translation,
  hindi_with_comma, march_reply, revised_reply, revised_source, stage_april, stage_the_comma,
  with_bills, with_due, with_hindi,
}
import ./steps {
  original_changed, outcome, prepare, progress, publish, send, stage, translation_changed,
}

with scenarios

// ## The live edition

test "a draft doesn't undo what another editor has published meanwhile" {
  with_bills(() => {
    prepare("asha", "TRANSLATE bills hi 1\nनमस्ते {bills_in_hindi}\n.")
    expect publish("binu", hindi_translation) == "OK 0 1"
    expect send("asha", "PUBLISH") == translation_changed

    prepare("asha", bills_source)
    expect publish("binu", revised_source) == "OK 0 2"
    expect send("asha", "PUBLISH") == original_changed
    expect send("reader", ask_for_bills) == revised_reply
  })
}

test "a draft is refused even if the change since has been undone" {
  with_hindi(() => {
    prepare("asha", "TRANSLATE bills hi 1\nनमस्ते {bills_in_hindi}\n.")
    expect publish("binu", "TRANSLATE bills hi 1\nप्रिय {bills_in_hindi}\n.") == "OK 0 1"
    expect publish("binu", hindi_translation) == "OK 0 1"
    expect send("asha", "PUBLISH") == translation_changed
  })
}

test "a second mark stops a draft that was sent after the first" {
  with_hindi(() => {
    expect send("asha", "OUTDATE bills hi") == "OK 0"
    prepare("binu", hindi_translation)
    expect send("asha", "OUTDATE bills hi") == "OK 0"
    expect send("binu", "PUBLISH") == translation_changed
    expect send("reader", ask_for_bills) == bills_reply_in_english
  })
}

// ## The pending edition

test "an original isn't staged if either edition's has changed since it was sent" {
  with_due(() => {
    prepare("binu", due_source(Due.en.april))
    prepare("asha", due_source(`Pay ₹{fee} by May`))
    expect send("asha", each("STAGE", "PUBLISH")) == "OK 0 2"
    expect send("binu", "STAGE") == original_changed
  })
}

test "a draft can't bring back an edition that was discarded or removed" {
  with_due(() => {
    stage_april([])
    (draft, request, refusal) = each(
      (due_source(Due.en.april), "DISCARD due 2", "ERR changed"),
      (due_source(Due.en.april), "REMOVE due", "ERR changed"),
      (due_translation("hi", 2, Due.hi.april), "DISCARD due 2", "ERR changed"),
      (due_translation("hi", 2, Due.hi.april), "REMOVE due", "ERR missing"),
    )
    prepare("binu", draft)
    expect send("asha", request) == "OK 0"
    expect outcome("binu", "STAGE") == refusal
    expect send("asha", "PENDING") == "OK 0"
  })
}

test "a release makes every earlier draft of the message stale, even if its text is the same" {
  with_due(() => {
    expect stage("asha", due_source(Due.en.march)) == "OK 0 2"
    prepare(
      "binu",
      each(due_source(Due.en.march), due_translation(each("hi", "bn"), each(1, 2), Due.hi.march)),
    )
    expect send("asha", "RELEASE due 2 hi ta") == "OK 0 2"
    for command in ["STAGE", "PUBLISH"] { expect outcome("binu", command) == "ERR changed" }
  })
}

// ## Copies

test "a pending translation's draft is stale once its language has been carried" {
  with_due(() => {
    stage_the_comma()
    hindi = due_translation("hi", 2, hindi_with_comma)
    prepare("asha", hindi)
    expect send(each("binu", "asha"), "CARRY due 2") == "OK 0 hi ta"
    expect outcome("asha", "STAGE") == "ERR changed"
    expect stage("asha", hindi) == "OK 0 2"
    expect send("asha", "PENDING due hi") == "OK 1 hi 2 ready asha\n{hindi_with_comma}"
  })
}

test "staging over a copy is a change, even with its words and its editor, but staging again isn't" {
  with_due(hindi: hindi_for_may, () => {
    carry_the_comma()
    for reply in [translation_changed, "OK 0 2"] {
      prepare("asha", due_translation("hi", 2, Due.hi.march))
      expect stage("binu", due_translation("hi", 2, hindi_for_may)) == "OK 0 2"
      expect send("asha", "STAGE") == reply
    }
  })
}

test "a mark leaves a staged text with a copy's words, and stops a draft whose copy it drops" {
  with_due(hindi: hindi_for_may, () => {
    carry_the_comma()
    expect stage("binu", due_translation("hi", 2, hindi_for_may)) == "OK 0 2"
    prepare("asha", due_translation("ta", 2, Due.ta.march))
    expect send("binu", "OUTDATE due hi\nOUTDATE due ta") == "OK 0\nOK 0"
    expect send("asha", "PENDING due hi") == "OK 1 hi 2 ready binu\n{hindi_for_may}"
    expect outcome("asha", "STAGE") == "ERR changed"
    expect progress("PENDING") == "OK 1\ndue en 2 en:ready hi:ready"
  })
}

test "a draft sent before a copy was made is staged once that's dropped, but not once it's back" {
  with_due(hindi: hindi_for_may, () => {
    stage_the_comma()
    prepare("asha", due_translation("hi", 2, hindi_with_comma))
    expect send("binu", "CARRY due 2") == "OK 0 hi ta"
    expect outcome("asha", "STAGE") == "ERR changed"
    expect publish("binu", due_translation("hi", 1, Due.hi.march)) == "OK 0 1"
    if each(true, false) {
      expect send("asha", "STAGE") == "OK 0 2"
    } else {
      expect send("binu", "CARRY due 2") == "OK 0 hi"
      expect outcome("asha", "STAGE") == "ERR changed"
    }
  })
}

test "a released copy is an ordinary translation, which publishing as it stands doesn't change" {
  with_due(hindi: hindi_for_may, () => {
    carry_the_comma()
    expect send("asha", "RELEASE due 2") == "OK 0 2"
    prepare("asha", due_translation("hi", 2, Due.hi.march))
    expect publish("binu", due_translation("hi", 2, hindi_for_may)) == "OK 0 2"
    expect send("asha", "PUBLISH") == "OK 0 2"
  })
}

// ## Originals in another language

const may_as_original = "SOURCE due hi fee:amount\n{hindi_for_may}\n."

test "an original isn't published over a newer translation or mark in its own language" {
  with_due(hindi: hindi_for_may, () => {
    prepare("asha", may_as_original)
    expect publish("binu", due_translation("hi", 1, Due.hi.march)) == "OK 0 1"
    expect outcome("asha", "PUBLISH") == "ERR changed"
    expect ask_for_due() == march_reply

    prepare("asha", may_as_original)
    expect send("binu", "OUTDATE due hi") == "OK 0"
    expect outcome("asha", "PUBLISH") == "ERR changed"

    in_bengali = "SOURCE due bn fee:amount\n{bengali}\n."
    prepare("asha", in_bengali)
    expect publish("binu", due_translation("bn", 1, bengali)) == "OK 0 1"
    expect outcome("asha", "PUBLISH") == "ERR changed"

    prepare("asha", in_bengali)
    expect send("binu", "OUTDATE due ta") == "OK 0"
    expect send("asha", "PUBLISH") == "OK 0 2"
  })
}

test "an original isn't staged over a newer copy or staged text in its own language" {
  with_due(hindi: hindi_for_may, () => {
    stage_the_comma()
    prepare("asha", may_as_original)
    expect send("binu", "CARRY due 2") == "OK 0 hi ta"
    expect outcome("asha", "STAGE") == "ERR changed"

    prepare("asha", may_as_original)
    expect stage("binu", due_translation("hi", 2, Due.hi.march)) == "OK 0 2"
    expect outcome("asha", "STAGE") == "ERR changed"
    expect send("asha", "PENDING due hi") == "OK 1 hi 2 ready binu\n{Due.hi.march}"

    expect stage("asha", may_as_original) == "OK 0 3"
  })
}

test "a newer text in an original's language stops it only in the edition that has that text" {
  with_due(hindi: hindi_for_may, () => {
    prepare("asha", may_as_original)
    expect publish("binu", due_translation("hi", 1, Due.hi.march)) == "OK 0 1"
    expect send("asha", "PUBLISH") == translation_changed
    expect send("asha", "STAGE") == "OK 0 2"

    prepare("asha", "SOURCE due ta fee:amount\n{Due.ta.march}\n.")
    expect send("binu", "CARRY due 2") == "OK 0 ta"
    expect send("asha", "STAGE") == translation_changed
    expect send("asha", "PUBLISH") == "OK 0 3"
  })
}
