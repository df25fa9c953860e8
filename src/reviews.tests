import calls { Edit, Seen }
import tasks
import test_tabs { css }
import time
import server/scenarios { TestClient, becomes_true, kill, start, wait }
import ../share/picks { Picks }
import ./account { joined }
import ./claims { ClaimDetails, add_claim, change_claim, close_claim, reopen_claim, seen_claim }
import ./controls { pick }
import ./experts { make_namesake }
import ./introductions
import ./main { play }
import ./people { invited }
import ./progress { Stage, stage_seen_by }
import ./requests { ask_for, grant }
import ./sample { editor_with_sample, expert_id, source_id }
import ./sources
import ./suggestions { names_under }
import ./unlisted { add_whitlock, change_person, person_on, whitlock_claim }

with scenarios

// Each word picks one of the sample's sources.
pub fn trace_with(editor: TestClient, id: Str, words: [Str]) {
  relies_on = words.map(word => source_id(editor, word))
  editor.send(Server.reviews.trace(id, person_on(editor, id).revision, relies_on))
}

pub fn return_claim(editor: TestClient, id: Str, reason: Str = "Which survey?") {
  editor.send(Server.reviews.send_back(id, person_on(editor, id).revision, reason))
}

fn independent_on(client: TestClient, id: Str) -> List<Text> {
  client.send(Server.suggestions.for_claim(id)).independent.map(expert => expert.name)
}

test "a traced person counts as a listed one does, and verdicts follow a correction"
    with test_tabs {
  play(() => {
    (editor, ann) = (editor_with_sample(), joined("ann"))
    id = add_whitlock(ann)
    expect trace_with(ann, id, ["Bells"]) fails e and e.kind is :forbidden
    expect trace_with(editor, id, []) fails e and e.message.contains("at least one source")
    trace_with(editor, id, ["Bells", "Diary"])
    expect stage_seen_by(ann) == :searching

    tab = ann.open_tab("/claims/{id}")
    expect names_under(tab, "Independent") == ["Ingrid Solheim"]
    expect names_under(tab, "Set aside")
      == ["Kwame Boateng", "Miriam Adler", "Priya Nair", "Tomás Reyes"]
    expect names_under(tab, "Not yet traced") == ["Hannah Lowe"]
    grant(editor, ask_for(ann, id, "Solheim"))
    tab.reload()
    expect stage_seen_by(ann) == :introduced and tab.is_visible("solheim@experts.example")
    tab.click("Independent of Dana Whitlock")
    expect tab.texts(css(".node.person")) == ["Dana Whitlock", "Ingrid Solheim"]
    expect tab.count(css(".node")) == 8 and tab.count(css(".node.shared")) == 0
    tab.close()

    for part in Part.all {
      expect change_part(ann, id, part) fails e and e.message.contains("only its story and date")
    }

    trace_with(editor, id, ["Bells", "Diary", "Polar"])
    for _ in 0..2 {
      later = ann.open_tab("/claims/{id}")
      expect later.texts(css(".standing.broken"))
        == ["No longer independent of Dana Whitlock. Both trace back to Polar Chronobiology Lab."]
      expect stage_seen_by(ann) == :undermined and later.is_visible("solheim@experts.example")
      later.close()
      kill()
      start([])
    }
  })
}

type Part = name | position | sources | note

fn change_part(checker: TestClient, id: Str, part: Part) {
  change_person(checker, id, it => match part {
    :name => { it.name = "Dana whitlock" }
    :position => { it.position = "" }
    :sources => it.relies_on.taken_off.push(it.relies_on.saved.last() else panic("no sources"))
    :note => { it.note = "The time diaries." }
  })
}

test "any change to the person makes the claim wait again, and no other edit does" {
  (part, is_traced) = (Part.all[each(0..Part.all.size)], each(true, false))
  play(() => {
    (editor, ann) = (editor_with_sample(), joined("ann"))
    id = add_whitlock(ann)
    if is_traced { trace_with(editor, id, ["Bells", "Diary"]) } else { return_claim(editor, id) }
    answered = person_on(ann, id)
    change_person(ann, id, it => {
      saved = copy it.relies_on.saved
      it.relies_on = Picks { saved, added: saved.reversed() + saved, taken_off: saved }
    })

    change_claim(ann, id, it => {
      it = ClaimDetails { ..it, statement: "Naps help.", subject: "SLEEP", story: "May issue" }
    })

    expect person_on(ann, id) == answered
    expect stage_seen_by(ann) == if is_traced { Stage.searching } else { Stage.sent_back }
    expect independent_on(ann, id).size == if is_traced { 1 } else { 0 }

    change_part(ann, id, part)
    expect stage_seen_by(ann) == :awaiting_tracing and independent_on(ann, id).is_empty()
  })
}

type Meanwhile = changed | changed_back | switched | switched_back | traced | sent_back

test "an answer is refused if the person was changed or answered for since the editor looked" {
  meanwhile = Meanwhile.all[each(0..6)]
  play(() => {
    (editor, ann, (eve, _)) = (editor_with_sample(), joined("ann"), invited("eve", :editor))
    (id, adler) = (add_whitlock(ann), expert_id(ann, "Adler"))
    (revision, entered) =
      (person_on(ann, id).revision, ann.send(Server.claims.one(id)).saved.details)
    match meanwhile {
      :changed | :changed_back => change_part(ann, id, :note)
      :switched | :switched_back => change_claim(ann, id, it => {
        it = ClaimDetails { ..it, consulted_id: adler, unlisted: none }
      })
      :traced => trace_with(eve, id, ["Bells"])
      :sent_back => return_claim(eve, id)
    }

    if meanwhile is :changed_back | :switched_back {
      change_claim(ann, id, it => { it = entered })
    }

    before = ann.send(Server.claims.one(id))
    expect editor.send(Server.reviews.trace(id, revision, [source_id(ann, "Hive")])) fails e
      and e.message.contains("since you opened this screen")
    expect editor.send(Server.reviews.send_back(id, revision, "No.")) fails e
      and e.message.contains("since you opened this screen")
    expect ann.send(Server.claims.one(id)) == before
  })
}

test "an editor traces any claim, even their own or a closed one, but only sends back one that waits" {
  play(() => {
    (editor, ann) = (editor_with_sample(), joined("ann"))
    (own, closed, returned) = (add_whitlock(editor), add_whitlock(ann), add_whitlock(ann))
    close_claim(ann, closed)
    expect return_claim(ann, returned) fails e and e.kind is :forbidden
    expect return_claim(editor, returned, " ") fails e and e.message == "Tell the checker why."
    return_claim(editor, returned)
    for id in [closed, returned] {
      expect return_claim(editor, id) fails e and e.message.contains("can't be sent back")
    }

    for id in [own, closed, returned] {
      trace_with(editor, id, ["Bells", "Diary"])
      expect independent_on(editor, id) == ["Ingrid Solheim"]
      expect return_claim(editor, id) fails e and e.message.contains("can't be sent back")
    }

    expect change_part(editor, returned, :name) fails e and e.kind is :forbidden
  })
}

test "an expert who has or gets an unlisted person's name isn't independent on that claim"
    with test_tabs {
  play(() => {
    (editor, ann, bo) = (editor_with_sample(), joined("ann"), joined("bo"))
    id = add_whitlock(ann, "ingrid  solheim")
    trace_with(editor, id, ["Bells"])
    tab = ann.open_tab("/claims/{id}")
    expect names_under(tab, "Independent") == ["Kwame Boateng"]
    expect names_under(tab, "May be the same person") == ["Ingrid Solheim"]
    expect ask_for(ann, id, "Solheim") fails e and e.message.contains("may be the same person")

    request_id = ask_for(ann, id, "Boateng")
    make_namesake(editor, expert_id(ann, "Boateng"), "Ingrid Solheim")
    desk = editor.open_tab("/requests")
    expect desk.texts(css(".standing.broken"))
      == ["No longer independent of ingrid solheim. May be the same person."]
    expect desk.texts(css(".request button")) == ["Refuse"]
    expect grant(editor, request_id) fails e and e.message.contains("may be the same person")
    expect independent_on(bo, add_claim(bo)) == ["Ingrid Solheim", "Ingrid Solheim"]
  })
}

test "of two answers and a change at once, no answer lands on a person that its editor didn't see" {
  play(() => {
    (editor, ann, (eve, _)) = (editor_with_sample(), joined("ann"), invited("eve", :editor))
    id = add_whitlock(ann)
    (revision, saved) = (person_on(ann, id).revision, ann.send(Server.claims.one(id)).saved.details)
    var renamed = copy saved
    if edit renamed.unlisted is some(person) { person.name = "Dina" }
    racing = [
      editor.new_call(Server.reviews.trace(id, revision, [source_id(ann, "Bells")])),
      eve.new_call(Server.reviews.send_back(id, revision, "No.")),
      ann.new_call(Server.claims.update(id, Edit.of(saved, renamed))),
    ]

    simulate(only: [], () => {
      statuses = tasks.map_index(racing.size, i => racing[i].send().status())
      expect statuses[..2].count(it => it == 200) <= 1 and statuses.all(it => it < 500)
      expect statuses[2] == 200 and person_on(ann, id).name == "Dina"
      expect stage_seen_by(ann) == :awaiting_tracing
    })
  })
}

// ## The queue

fn count_of(client: TestClient) -> Int { client.send(Server.introductions.waiting_count()) }

test "waiting claims are under Requests, soonest due first, and a checker sees only their own"
    with test_tabs {
  play(() => {
    (editor, ann, bo) = (editor_with_sample(), joined("ann"), joined("bo"))
    _ = ask_for(bo, add_claim(bo), "Solheim")
    entries: [(TestClient, Text, Text)] = [
      (copy ann, "Reopened", ""),
      (copy bo, "Changed", ""),
      (copy ann, "Undated", ""),
      (copy ann, "Later", "2027-04-01"),
      (copy ann, "Sooner", "2027-03-09"),
    ]

    ids = entries.map(((checker, statement, due)) => {
      wait(1m)
      details = ClaimDetails { ..whitlock_claim(checker), statement, due: time.Date.parse(due) }
      checker.send(Server.claims.add(details))
    })

    close_claim(ann, ids[0])
    reopen_claim(ann, ids[0])
    change_part(bo, ids[1], :position)

    (desk, tab) = (editor.open_tab("/requests"), bo.open_tab("/requests"))
    expect desk.texts(css(".unlisted .statement"))
      == ["Sooner", "Later", "Changed", "Undated", "Reopened"]
    expect desk.texts(css(".unlisted .asker"))[1..3] == ["ann@example.com", "bo@example.com"]
    expect desk.texts(css(".unlisted .note")).first() == "Also quoted a time-use survey."
    expect desk.texts(css("nav .badge")) == ["6"] and desk.is_visible("Waiting (6)")
    expect tab.texts(css(".unlisted .statement")) == ["Changed"]
    expect tab.texts(css("nav .badge")) == ["2"] and tab.count(css(".asker")) == 0
  })
}

test "a claim leaves the queue and comes back as it's sent back, changed, closed and reopened" {
  play(() => {
    (editor, ann) = (editor_with_sample(), joined("ann"))
    (id, adler) = (add_whitlock(ann), expert_id(ann, "Adler"))
    expect count_of(editor) == 1 and count_of(ann) == 1
    return_claim(editor, id)
    expect count_of(editor) == 0 and stage_seen_by(ann) == :sent_back
    change_part(ann, id, :note)
    expect count_of(editor) == 1
    close_claim(ann, id)
    expect count_of(editor) == 0
    reopen_claim(ann, id)
    expect count_of(editor) == 1
    change_claim(ann, id, it => {
      it = ClaimDetails { ..it, consulted_id: adler, unlisted: none }
    })

    expect count_of(editor) == 0 and independent_on(ann, id) == ["Ingrid Solheim", "Kwame Boateng"]
  })
}

test "with a hundred claims waiting, whatever would make another is refused, and nothing else" {
  set_time_limit(2m)
  play(() => {
    (editor, ann, bo) = (editor_with_sample(), joined("ann"), joined("bo"))
    (closed, returned, details) = (add_whitlock(ann), add_whitlock(ann), whitlock_claim(ann))
    close_claim(ann, closed)
    return_claim(editor, returned)
    ids = List.filled_by(100, _ => ann.send(Server.claims.add(details)))

    (full, listed) = ("100 claims waiting to be traced", add_claim(ann))
    expect add_whitlock(ann) fails e and e.message.contains(full)
    expect reopen_claim(ann, closed) fails e and e.message.contains(full)
    expect change_part(ann, returned, :name) fails e and e.message.contains(full)
    expect change_claim(ann, listed, it => { it = details }) fails e and e.message.contains(full)
    change_part(ann, ids[1], :name)
    reopen_claim(ann, ids[1])  // It's already open.
    _ = (ask_for(ann, listed, "Solheim"), add_whitlock(bo))

    trace_with(editor, ids[0], ["Bells", "Diary"])
    _ = add_whitlock(ann)
    expect change_part(ann, ids[0], :name) fails e and e.message.contains(full)
    expect independent_on(ann, ids[0]) == ["Ingrid Solheim"]
    expect count_of(ann) == 101 and count_of(editor) == 102
  })
}

// ## The editor's screen

const open_whitlock = "Trace Dana Whitlock, or send the claim back"

test "an editor traces a person from the queue, and later corrects their sources" with test_tabs {
  play(() => {
    (editor, ann) = (editor_with_sample(), joined("ann"))
    id = add_whitlock(ann)
    own = ann.open_tab("/requests")
    expect own.is_visible("Dana Whitlock") and not own.is_visible(open_whitlock)
    own.visit("/claims/{id}/trace")
    expect own.is_visible("Only an editor can do that.")

    desk = editor.open_tab("/requests")
    desk.click(open_whitlock)
    expect desk.is_visible("Also quoted a time-use survey.")
    desk.press_in("Relies on", "backspace")
    desk.click("Confirm sources")
    expect desk.is_visible("Confirm at least one source that they rely on.")
    for name in ["Later Bells study (2019)", "National Time Diary Survey"] {
      pick(desk, "Relies on", name)
    }

    desk.click("Confirm sources")
    expect names_under(desk, "Independent") == ["Ingrid Solheim"]
    expect desk.count(css("nav .badge")) == 0

    wait(2h)
    tab = ann.open_tab("/claims/{id}")
    expect tab.texts(css(".unlisted .remark")) == ["Admin traced them · 2 hours ago"]
    expect not tab.is_visible("Correct their sources")
    tab.click("Compare sources")
    expect tab.is_visible("Independent. Their recorded sources never meet.")

    grant(editor, ask_for(ann, id, "Solheim"))
    close_claim(ann, id)
    desk.reload()
    desk.click("Correct their sources")
    expect not desk.is_visible("Send back")
    pick(desk, "Relies on", "Polar Chronobiology Lab")
    desk.click("Confirm sources")
    expect desk.count(css(".standing.broken")) == 1 and stage_seen_by(ann) == :undermined
  })
}

test "an editor sends a claim back with a reason, which the checker reads" with test_tabs {
  has_picked = each(false, true)
  play(() => {
    (editor, ann) = (editor_with_sample(), joined("ann"))
    id = add_whitlock(ann)
    desk = editor.open_tab("/claims/{id}")
    desk.click("Trace them")
    if has_picked { pick(desk, "Relies on", "National Time Diary Survey") }
    desk.click("Send back")
    expect desk.is_visible("Tell the checker why.")
    desk.type("Reason", "Which survey?")
    desk.click("Send back")
    expect desk.address() == "/claims/{id}" and desk.count(css("nav .badge")) == 0

    tab = ann.open_tab("/")
    expect tab.texts(css(".claims .badge")) == ["Sent back"]
    tab.click("Later starts raise grades.")
    expect tab.texts(css(".unlisted .badge")) == ["Sent back"] and tab.is_visible("Which survey?")
    expect tab.has_text(css(".unlisted .remark"), "Admin sent it back")
    expect tab.texts(css(".unlisted li")) == ["Later Bells study (2019)"]
  })
}

test "a screen that was opened before a change saves nothing, until the editor starts again"
    with test_tabs {
  has_heard = each(false, true)
  play(() => {
    (editor, ann) = (editor_with_sample(), joined("ann"))
    id = add_whitlock(ann)
    trace_with(editor, id, ["Bells", "Diary"])
    change_claim(ann, id, it => { it.story = "May issue" })
    expect independent_on(ann, id) == ["Ingrid Solheim"]
    desk = editor.open_tab("/claims/{id}")
    desk.click("Correct their sources")
    pick(desk, "Relies on", "Forty Meadows field count")

    change_part(ann, id, :sources)
    expect ann.send(Server.suggestions.for_claim(id)).untraced.map(it => it.name)
      == ["Hannah Lowe", "Ingrid Solheim", "Kwame Boateng"]
    if has_heard {
      expect becomes_true(15s, () => desk.is_visible("Start again"))
    }

    for _ in 0..2 {
      desk.click("Confirm sources")
      expect desk.screen().contains("Nothing was saved.")
        and stage_seen_by(ann) == :awaiting_tracing
    }

    desk.click("Start again")
    desk.click("Confirm sources")
    expect desk.texts(css(".unlisted li")) == ["Later Bells study (2019)"]
    expect stage_seen_by(ann) == :searching
  })
}

test "a source that's recorded while tracing joins the list, and stays until its claim goes"
    with test_tabs {
  play(() => {
    (editor, ann, bo) = (editor_with_sample(), joined("ann"), joined("bo"))
    id = add_whitlock(ann)
    desk = editor.open_tab("/claims/{id}/trace")
    desk.click("Record a source that isn't listed")
    desk.type("Title or name", "District attendance audit")
    desk.click("Add source")
    desk.click("Confirm sources")
    expect desk.texts(css(".unlisted li"))
      == ["Later Bells study (2019)", "District attendance audit"]

    audit = bo.send(Server.sources.profile(source_id(bo, "audit")))
    expect audit.reached_by.is_empty() and audit.relying_sources.is_empty()
    expect bo.send(Server.sources.list()).first_where(it => it.id == audit.saved.id)?.relied_on_by
      == 0
    deleting = Server.sources.delete(Seen.of(audit.saved))
    expect editor.send(deleting) fails e and e.message.contains("still relied on")
    desk.click("District attendance audit")
    expect desk.texts(css(".claims a")) == ["Later starts raise grades."]

    ann.send(Server.claims.delete(seen_claim(ann, id)))
    editor.send(deleting)
  })
}

test "there's nobody to trace on a claim whose first source is listed" with test_tabs {
  play(() => {
    (editor, ann) = (editor_with_sample(), joined("ann"))
    desk = editor.open_tab("/claims/{add_claim(ann)}/trace")
    expect desk.is_visible("The first source of this claim is on the list.")
    expect desk.count(css("form")) == 0
  })
}

test "a person who is traced while their claim is closed doesn't wait when it's reopened"
    with test_tabs {
  play(() => {
    (editor, ann) = (editor_with_sample(), joined("ann"))
    id = add_whitlock(ann)
    close_claim(ann, id)
    desk = editor.open_tab("/claims/{id}")
    expect desk.texts(css(".unlisted .badge")) == ["Not traced"]
    desk.click("Trace them")
    expect not desk.is_visible("Send back")
    desk.click("Confirm sources")
    expect desk.texts(css(".unlisted .badge")) == ["Traced"]

    tab = ann.open_tab("/claims/{id}")
    expect names_under(tab, "Independent") == ["Ingrid Solheim", "Kwame Boateng"]
    expect not tab.screen().contains("Request an introduction")
    tab.click("Reopen")
    tab.click("Reopen claim")
    expect tab.is_visible("Request an introduction to Ingrid Solheim") and count_of(editor) == 0
    tab.click("Request an introduction to Ingrid Solheim")
    tab.click("Send request")
    expect tab.texts(css(".request .badge")) == ["Waiting"]
  })
}
