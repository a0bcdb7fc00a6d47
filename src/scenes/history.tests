// Reading a game's history.
import server/scenarios
import ./helpers { add_person, add_team, book, game_path, organizer, slot_at, with_server }

test "a game's history has each change that was made, and none that was refused" with scenarios {
  with_server(() => {
    (ayr, bern) = (add_team("Ayr"), add_team("Bern"))
    game = game_path(book(ayr, bern, slot_at("A", "09:00")))
    expect organizer().put("{game}/slot", slot_at("B", "09:00")).int_at("revision") == 2
    expect add_person("/umpires", "Una").post("{game}/cancel", "").status() == 403
    records = organizer().get("{game}/history")
    expect records.int_at("items.size") == 2
    expect records.text_at("items.0.event.slot.sheet") == "A"
    expect records.text_at("items.1.event.type") == "moved"
    expect records.text_at("items.1.by.name") == "olga"
    expect organizer().get("/games/nowhere/history").status() == 404
  })
}

test "a game's history comes in pages, and says when each change was made" with scenarios {
  with_server(() => {
    (ayr, bern) = (add_team("Ayr"), add_team("Bern"))
    game = game_path(book(ayr, bern, slot_at("A", "09:00")))
    scenarios.wait(1h)
    expect organizer().put("{game}/slot", slot_at("B", "09:00")).status() == 200
    expect book(ayr, bern, slot_at("A", "12:00")).status() == 201

    first = organizer().get("{game}/history?limit=1")
    expect first.int_at("items.size") == 1
      and first.text_at("items.0.at").starts_with("2027-03-01T09:00")
    rest = organizer().get("{game}/history?from={first.text_at("next")}")
    expect rest.int_at("items.size") == 1
      and rest.text_at("items.0.at").starts_with("2027-03-01T10:00")
    expect rest.json_at("next") == "null"
  })
}
