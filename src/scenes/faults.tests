// Crashes, power failures, a failing disk and lost replies.
import tasks
import server/scenarios { kill, send_sigterm, set_disk_fault, start, wait, write_bytes }
import ./notices {
  all_but_hindi_ready, all_ready, april_reply, ask_for_bills, ask_for_due, bills_reply_in_english,
  bills_reply_in_hindi, bills_source, carry_the_comma, Due, due_source, due_translation,
  march_reply, march_with_comma, revised_reply, revised_source, stage_april, stage_the_comma,
  with_due, with_hindi,
}
import ./steps { ask_afresh, prepare, progress, publish, reconnect_editors, restart_after, send }

with scenarios

// ## One fault at a time

test "each kind of change that was confirmed survives a power failure" {
  with_hindi(() => {
    restart_after(:power_failure)
    expect ask_afresh(ask_for_bills) == bills_reply_in_hindi

    expect send("asha", "OUTDATE bills hi") == "OK 0"
    restart_after(:power_failure)
    expect ask_afresh(ask_for_bills) == bills_reply_in_english

    expect send("asha", "REMOVE bills") == "OK 0"
    restart_after(:power_failure)
    expect send("asha", "SECTIONS") == "OK 0"
    expect publish("asha", bills_source) == "OK 0 2"
  })
}

test "while the disk is full, readers are served and an editor keeps their draft" {
  with_hindi(() => {
    prepare("asha", revised_source)
    set_disk_fault(:full)
    expect send("asha", "PUBLISH") == "ERR unsaved nothing was changed, so try later"
    expect send("reader", ask_for_bills) == bills_reply_in_hindi

    set_disk_fault(:ok)
    expect send("asha", "PUBLISH") == "OK 0 2"
    expect send("reader", ask_for_bills) == revised_reply
  })
}

test "a shutdown waits for a change that's being saved" {
  with_hindi(() => {
    prepare("asha", revised_source)
    set_disk_fault(:slow(1s))
    (reply, _) = tasks.all(
      () => send("asha", "PUBLISH"),
      () => {
        wait(100ms)
        send_sigterm()
      },
    )
    expect reply == "OK 0 2"
  })
}

test "a draft's examples are sent before it's saved, even if PUBLISH came with PREVIEW" {
  with_hindi(() => {
    expect send("asha", revised_source) == "OK 0"
    set_disk_fault(:slow(2s))
    received = write_bytes("asha", "PREVIEW\nPUBLISH\n", 1s)
    kill()

    set_disk_fault(:ok)
    start([])
    expect ask_afresh(ask_for_bills) == revised_reply
    expect received.bytes().starts_with("OK 16 en\nEXAMPLE")
  })
}

// ## Every fault that a simulation can make

// What a reader of each language gets for "due", and the replies to STATUS and PENDING.
data View { en: Text, hi: Text, ta: Text, status: Text, pending: Text = "OK 0" }

fn current_view() -> View {
  View {
    en: ask_for_due("en"),
    hi: ask_for_due("hi"),
    ta: ask_for_due("ta"),
    status: progress("STATUS"),
    pending: progress("PENDING"),
  }
}

const march = View {
  en: "OK 1 en\nPay ₹1,50,000 by March",
  hi: march_reply,
  ta: "OK 1 ta\nமார்ச்சுக்குள் ₹௧,௫௦,௦௦௦ செலுத்துக",
  status: "OK 1\ndue en 1 en:live hi:live ta:live",
}

const april = View {
  en: "OK 1 en\nPay ₹1,50,000 by April",
  hi: april_reply,
  ta: "OK 1 ta\nஏப்ரலுக்குள் ₹௧,௫௦,௦௦௦ செலுத்துக",
  status: "OK 1\ndue en 2 en:live hi:live ta:live",
}

const march_with_all_ready = View { ..march, pending: all_ready }

const march_with_hindi_marked = View {
  ..march,
  hi: march.en,
  status: "OK 1\ndue en 1 en:live hi:outdated ta:live",
}

// Has asha send a request amid faults. Whether or not the power then fails, the view is `after` if
// she was told that it was saved, and `before` if she was told that it wasn't.
fn change_amid_faults(request: Str, confirmation: Str, before: View, after: View) {
  cuts_power = each(false, true)
  reply = simulate(() => send("asha", request))
  if cuts_power { restart_after(:power_failure) } else { reconnect_editors() }

  view = current_view()
  match reply {
    "ERR unsaved nothing was changed, so try later" => expect view == before
    "ERR unsure the change may or may not have been saved" | "" => {
      expect view == after or view == before
    }
    else => expect reply == confirmation and view == after
  }
}

test "whatever fails, a new original arrives whole or not at all, as its editor was told" {
  with_due(() => {
    prepare("asha", due_source(Due.en.april))
    status = "OK 1\ndue en 2 en:live hi:outdated ta:outdated"
    after = View { ..april, hi: april.en, ta: april.en, status }
    change_amid_faults("PUBLISH", "OK 0 2", march, after)
  })
}

test "whatever fails, a translation is marked or not, as its editor was told" {
  with_due(() => change_amid_faults("OUTDATE due hi", "OK 0", march, march_with_hindi_marked))
}

test "whatever fails, a message is removed or not, as its editor was told" {
  with_due(() => {
    expect publish("asha", "SOURCE other en\nThis keeps the section.\n.") == "OK 0 2"
    other = "other en 2 en:live"
    before = View { ..march, status: "OK 2\ndue en 1 en:live hi:live ta:live\n{other}" }
    missing = "ERR missing there's no message due in tax"
    after = View { en: missing, hi: missing, ta: missing, status: "OK 1\n{other}" }
    change_amid_faults("REMOVE due", "OK 0", before, after)
  })
}

test "whatever fails, a text is staged or not, as its editor was told" {
  with_due(() => {
    stage_april([:hi, :ta])
    prepare("asha", due_source(`Pay ₹{fee} by May`))
    after = View { ..march, pending: "OK 1\ndue en 3 en:ready hi:outdated ta:outdated" }
    change_amid_faults("STAGE", "OK 0 3", march_with_all_ready, after)
  })
}

test "whatever fails, a release is whole or doesn't happen, as its editor was told" {
  with_due(() => {
    stage_april([:hi, :ta])
    change_amid_faults("RELEASE due 2", "OK 0 2", march_with_all_ready, april)
  })
}

test "whatever fails, an edition is discarded or not, as its editor was told" {
  with_due(() => {
    stage_april([:hi, :ta])
    change_amid_faults("DISCARD due 2", "OK 0", march_with_all_ready, march)
  })
}

test "whatever fails, a CARRY is whole or doesn't happen, as its editor was told" {
  with_due(() => {
    stage_the_comma()
    before = View { ..march, pending: "OK 1\ndue en 2 en:ready" }
    change_amid_faults("CARRY due 2", "OK 0 hi ta", before, march_with_all_ready)
  })
}

test "whatever fails, a copy is dropped just if its mark is saved" {
  with_due(() => {
    carry_the_comma()
    after = View { ..march_with_hindi_marked, pending: all_but_hindi_ready }
    change_amid_faults("OUTDATE due hi", "OK 0", march_with_all_ready, after)
  })
}

test "whatever fails, a copy is dropped just if its correction is saved" {
  with_due(() => {
    carry_the_comma()
    prepare("asha", due_translation("hi", 1, Due.hi.april))
    after = View { ..march, hi: april_reply, pending: all_but_hindi_ready }
    change_amid_faults("PUBLISH", "OK 0 1", march_with_all_ready, after)
  })
}

test "whatever fails, the copies are dropped just if the next original is staged" {
  with_due(() => {
    carry_the_comma()
    prepare("asha", due_source("{march_with_comma}!"))
    after = View { ..march, pending: "OK 1\ndue en 3 en:ready" }
    change_amid_faults("STAGE", "OK 0 3", march_with_all_ready, after)
  })
}
