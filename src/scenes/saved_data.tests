// Data that earlier builds saved still opens. Each folder is named for its stored format, which is
// the number of the file in saved/ that brought that format in. The zeros that padded its log are
// left out.
import server/scenarios
import ./notices {
  all_but_hindi_ready, all_ready, ask_for_due, Due, due_source, hindi_for_may, march_reply,
  stage_april,
}
import ./steps { outcome, progress, restart_after, send, stage, with_saved_data }

with scenarios

// ## Format 3, which has no pending editions

// "bills" in English and Hindi, from a build that accepted templates which could be blank.
const format_3_blank_template = embed "saved_data/format_3_blank_template/"

test "a stored template that could be blank still opens, and is skipped" {
  with_saved_data(format_3_blank_template, () => {
    expect send("asha", "STATUS").contains("en:live hi:incomplete")
    expect send("asha", "SHOW bills hi")
      == "OK 1 hi 1 incomplete asha\n" + `{n, plural, =0 {} one {{n} बिल} other {{n} बिल}}`
    expect send("asha", "PREFER hi").starts_with("OK 0 hi en")
    expect send("asha", "MESSAGE bills n=0") == "OK 1 en\n0 bills"
  })
}

// "due", with March's three texts.
const format_3_march = embed "saved_data/format_3_march/"

test "an earlier build's message gains an edition, and one that's dropped keeps its revision used" {
  with_saved_data(format_3_march, () => {
    expect send("asha", "PENDING") == "OK 0"

    stage_april([])
    expect send("asha", "DISCARD due") == "ERR bad write DISCARD message revision"
    expect send("asha", "DISCARD due 1") == "ERR changed the pending edition is now revision 2"
    expect send("asha", "DISCARD due 2") == "OK 0"
    expect send("asha", "DISCARD due 2") == "ERR missing there's no pending edition of due in tax"
    expect ask_for_due() == march_reply

    restart_after(:sigterm)
    expect stage("asha", due_source(Due.en.april)) == "OK 0 3"
    expect send("asha", "REMOVE due\nPENDING\nSTATUS") == "OK 0\nOK 0\nOK 0"
    expect outcome("asha", "RELEASE due 3") == "ERR missing"
  })
}

// ## Format 4, which doesn't tell copies from staged texts

// "due", with May as its Hindi, just after the comma was carried.
const format_4_carried_comma = embed "saved_data/format_4_carried_comma/"

test "an earlier build's copies count as staged texts" {
  with_saved_data(format_4_carried_comma, () => {
    expect progress("PENDING") == all_ready
    expect send("asha", "OUTDATE due hi") == "OK 0"
    expect send("asha", "PENDING due hi") == "OK 1 hi 2 ready binu\n{hindi_for_may}"
  })
}

// ## Format 5, which is today's, since saved/0006 only renames

// The same, after binu staged the Tamil over its copy.
const format_5_copy_and_staged_text = embed "saved_data/format_5_copy_and_staged_text/"

test "saved data tells a copy from a staged text" {
  with_saved_data(format_5_copy_and_staged_text, () => {
    expect send("asha", "OUTDATE due hi\nOUTDATE due ta") == "OK 0\nOK 0"
    expect progress("PENDING") == all_but_hindi_ready

    restart_after(:sigterm)
    expect progress("PENDING") == all_but_hindi_ready
  })
}
