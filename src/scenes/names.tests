// Names with a control character.
import json
import server/rules
import server/saved_state
import server/scenarios
import server/store
import /src/line { Line }
import /src/main { with_old_data }
import /src/minutes
import /src/samples { non_stop_at, sample_line }
import /src/state { Row }
import ./helpers {
  book_crew, book_train, delay, log_in, moment, names_in, report, set_length, Team, today,
  with_railway,
}

// Asks for a train, a crew and a line, with this as the name of the train, the crew and Ash.
fn statuses_with_name(team: Team, name: Str) -> List<Int> {
  renamed = json.encode(sample_line()).replace(`"Ash"`, json.quote(name))
  [
    team.admin.put("/line", renamed).status(),
    book_train(team.planner, name, "10:00").status(),
    book_crew(team.planner, "mine", "port", "10:00", minutes: 10, name: name).status(),
  ]
}

// The stored data without its rules, to write what an older version allowed.
type OldState { line: Line? = none, bookings: store.Table<Text, Row> = store.Table() }
OldState is store.Tables

OldState is saved_state.Stored {
  keeps_members = true
  fn rules(_before: OldState, _after: OldState, edit _tx: saved_state.Tx) {}
}

fn save_old_names(_program: Str) -> u8 {
  older = saved_state.Database<OldState>.new()
  {
    with saved_state.Store = older.open_in("data") {
      older.change(rules.no_caller(), (state, _) => {
        var described = sample_line()
        described.sidings[0].name = "A\nsh"
        state.line = described
        departure = minutes.at_or_after(moment(today("10:00")))
        state.bookings.insert("old", Row { name: "L\n1", booking: non_stop_at(:loaded, departure) })
      })

      older.close()
    }
  } catch _ {
    return 1
  }

  0
}

test "a new name may not have a control character" with scenarios {
  with_railway(sample_line(), team => {
    for name in ["a\nb", "a\u{0}b", "a\u{1b}b"] {
      expect statuses_with_name(team, name) == [400, 400, 400]
    }

    expect statuses_with_name(team, "Zoë 1") == [200, 201, 201]
  })
}

test "a new name gets 400 for each control character, and for no other" with scenarios {
  with_railway(sample_line(), team => {
    for code in List.filled_by(0xa2, code => code) + [0x200b, 0x2028] {
      name = "a{Char.of(u32(code)) else panic("it's a character")}"
      is_control = code <= 0x1f or 0x7f <= code <= 0x9f
      expect statuses_with_name(team, name).all(status => (status == 400) == is_control)
    }
  })
}

test "names that were saved with a control character keep working" with scenarios {
  with_old_data(save_old_names, () => {
    admin = log_in("root")
    train = admin.get("/bookings/old")
    expect (train.text_at("name"), train.text_at("sidings.0.name")) == ("L\n1", "A\nsh")
    expect names_in(report(admin, [delay(train, "arrival", "A\nsh", 5)]), "changed") == ["L\n1"]
    expect set_length(admin, train, 2_200).status() == 200
    expect book_crew(admin, "A\nsh", "Birch", "15:00").status() == 201

    described = admin.get("/line").body
    expect admin.put("/line", described.replace("3000", "2900")).status() == 200
    expect admin.put("/line", described.replace("Birch", `Bir\nch`)).status() == 400
    expect book_train(admin, "L\n1", "20:00").status() == 400
  })
}
