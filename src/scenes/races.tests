// Requests that arrive at the same time.
import tasks
import server/scenarios
import ./notices {
  all_ready, april_reply, ask_for_bills, ask_for_due, bengali, bills_in_hindi,
  bills_reply_in_english, bills_reply_in_hindi, carry_the_comma, Due, due_source, due_translation,
  hindi_for_may, hindi_translation, hindi_with_comma, march_reply, may_reply, revised_reply,
  revised_source, stage_april, stage_the_comma, with_bills, with_due,
}
import ./steps { original_changed, overtaken, prepare, progress, send, translation_changed }

with scenarios

// Sends the requests at once, each on its own connection, and returns their replies. The test runs
// many times, with the server's tasks in different orders.
fn race(requests: [(Str, Str)]) -> List<Text> {
  simulate(
    only: [],
    () => tasks.map(requests, ((connection, request)) => send(connection, request)),
  )
}

// ## The live edition

test "when two editors publish one translation at once, the loser is told and changes nothing" {
  with_bills(() => {
    for editor in ["asha", "binu"] {
      prepare(editor, "TRANSLATE bills hi 1\n{editor}: {bills_in_hindi}\n.")
    }

    replies = race([("asha", "PUBLISH"), ("binu", "PUBLISH")])
    expect replies.sorted() == [translation_changed, "OK 0 1"]
    winner = if replies[0] == "OK 0 1" { "asha" } else { "binu" }
    expect send("asha", "SHOW bills hi") == "OK 1 hi 1 live {winner}\n{winner}: {bills_in_hindi}"
  })
}

test "when two editors translate into different languages at once, both are kept" {
  with_bills(() => {
    prepare("asha", "TRANSLATE bills mr 1\n{bills_in_hindi}\n.")
    prepare("binu", hindi_translation)
    replies = race([("asha", "PUBLISH"), ("binu", "PUBLISH")])
    expect replies == ["OK 0 1", "OK 0 1"]
    expect send("asha", "STATUS").contains("en:live hi:live bn:missing mr:live")
  })
}

test "a translation that races with a new original never outlives the old one" {
  with_bills(() => {
    expect send("reader", "PREFER hi").starts_with("OK 0 hi en")
    prepare("asha", revised_source)
    prepare("binu", hindi_translation)
    replies = race([("asha", "PUBLISH"), ("binu", "PUBLISH"), ("reader", ask_for_bills)])

    expect replies[0] == "OK 0 2"
    if replies[1] == "OK 0 1" {
      expect [bills_reply_in_english, bills_reply_in_hindi, revised_reply].has(replies[2])
    } else {
      expect replies[1] == "ERR changed the original is now revision 2"
      expect [bills_reply_in_english, revised_reply].has(replies[2])
    }

    expect send("reader", ask_for_bills) == revised_reply
  })
}

// ## Pending editions

test "when two editors stage at once, both are kept unless they're in one language" {
  with_due(() => {
    stage_april([])
    due = each(Due.hi, :ta)
    prepare("asha", due_translation("hi", 2, Due.hi.april))
    prepare("binu", due_translation(due.name, 2, due.april))
    replies = race([("asha", "STAGE"), ("binu", "STAGE")])
    if due is :ta {
      expect replies == ["OK 0 2", "OK 0 2"]
      expect progress("PENDING") == "OK 1\ndue en 2 en:ready hi:ready ta:ready"
    } else {
      expect replies.sorted() == [translation_changed, "OK 0 2"]
      winner = if replies[0] == "OK 0 2" { "asha" } else { "binu" }
      expect send("asha", "PENDING due hi") == "OK 1 hi 2 ready {winner}\n{Due.hi.april}"
    }
  })
}

test "a release that races with a correction never undoes it, and a reader gets a whole edition" {
  with_due(() => {
    stage_april([:hi, :ta])
    prepare("binu", due_source(`Pay ₹{fee} by 15 March`))
    expect send("reader", "SECTION tax\nPREFER hi").starts_with("OK 0 tax\nOK 0 hi")
    replies =
      race([("asha", "RELEASE due 2"), ("binu", "PUBLISH"), ("reader", "MESSAGE due fee=150000")])

    var winner = april_reply
    if replies[0] == "OK 0 2" {
      expect replies[1] == original_changed
    } else {
      expect replies[0] == overtaken and replies[1] == "OK 0 3"
      winner = "OK 1 en\nPay ₹1,50,000 by 15 March"
    }

    expect replies[2] == march_reply or replies[2] == winner
    expect ask_for_due() == winner
  })
}

test "a language that's published as a release is sent either holds it up or is refused" {
  with_due(() => {
    stage_april([:hi, :ta])
    prepare("binu", due_translation("bn", 1, bengali))
    replies = race([("asha", "RELEASE due 2"), ("binu", "PUBLISH")])
    expect replies == ["OK 0 2", "ERR changed the original is now revision 2"]
      or replies == ["ERR incomplete not ready: bn", "OK 0 1"]
  })
}

// ## Copies

test "when CARRY races with STAGE, neither replaces the other's text" {
  with_due(() => {
    stage_the_comma()
    prepare("asha", due_translation("hi", 2, hindi_with_comma))
    replies = race([("asha", "STAGE"), ("binu", "CARRY due 2")])
    if replies[0] == "OK 0 2" {
      expect replies[1] == "OK 0 ta"
      expect send("asha", "PENDING due hi") == "OK 1 hi 2 ready asha\n{hindi_with_comma}"
    } else {
      expect replies == [translation_changed, "OK 0 hi ta"]
      expect send("asha", "PENDING due hi") == "OK 1 hi 2 ready binu\n{Due.hi.march}"
    }
  })
}

test "when two editors send CARRY at once, one of them carries everything" {
  with_due(() => {
    stage_the_comma()
    replies = race([("asha", "CARRY due 2"), ("binu", "CARRY due 2")])
    expect replies.sorted() == ["OK 0", "OK 0 hi ta"]
    expect progress("PENDING") == all_ready
  })
}

test "a mark that races with CARRY and a release keeps its words off the portal" {
  with_due(hindi: hindi_for_may, () => {
    stage_the_comma()
    replies = race([("asha", "CARRY due 2\nRELEASE due 2"), ("binu", "OUTDATE due hi")])

    expect ["OK 0 hi ta\nOK 0 2", "OK 0 ta\nOK 0 2"].has(replies[0]) and replies[1] == "OK 0"
    expect ask_for_due() == "OK 1 en\nPay ₹1,50,000, by March"
  })
}

test "a correction that races with the release of its copy either holds it up or is refused" {
  with_due(hindi: hindi_for_may, () => {
    carry_the_comma()
    prepare("binu", due_translation("hi", 1, Due.hi.march))
    replies = race([("asha", "RELEASE due 2"), ("binu", "PUBLISH")])
    if replies[1] == "OK 0 1" {
      expect replies[0] == "ERR incomplete not ready: hi" and ask_for_due() == march_reply
    } else {
      expect replies[0] == "OK 0 2" and replies[1].starts_with("ERR changed ")
      expect ask_for_due() == may_reply
    }
  })
}
