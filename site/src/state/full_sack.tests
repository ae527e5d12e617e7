// The tries that are kept once all twenty places are taken, against a slow, plain model.
import page { FakeStorage }
import test_tabs { open_blank_tab }
import ../helpers { hand_over, watch_show_me }
import ../post/mail { Mail }
import ../rules/helpers as rules_helpers { letter_of, pick_of }
import ../rules/moves { Move }
import ./tries

// The oldest two of a full sack, its newest, two that it doesn't have, and one of the round.
table Visited | code: Str {
  oldest      | "short-1"
  second      | "short-2"
  newest      | "short-20"
  fresh       | "short-21"
  another     | "short-22"
  numbered    | "1"
}

// The model is a plain list of these, from the oldest try to the newest.
data ModelTry { code: Text, turns: Int = 1, has_help: Bool = false }

fn full_sack() -> List<ModelTry> { List.filled_by(20, i => ModelTry { code: "short-{i + 1}" }) }

fn model_play(edit model: List<ModelTry>, played: ModelTry) {
  model.retain(it => it.code != played.code)
  model.push(played)
  in_sack = model.map(it => it.code).filter(code => code != "1")
  if in_sack.size > 20 { model.retain(it => it.code != in_sack[0]) }
}

// The text that a try is kept as, up to its recency.
fn ModelTry.text(self) -> Text {
  moves = List.filled(@turns, `"turn"`).join(",")
  `{"moves":[` + moves + `],"is_unaided":` + "{not @has_help}" + `,"recency":`
}

// Each key and its text, for a browser that has kept just these tries.
fn saves_of(model: [ModelTry]) -> List<(Text, Text)> {
  List.filled_by(model.size, i => ("try/{model[i].code}", "{model[i].text()}{i + 1}}"))
}

// Just the model's tries are kept, with their moves and help, and the sack's are in its order.
fn expect_kept(model: [ModelTry], keys: [Text], stored: fn(Str) -> Text?) {
  expect keys.filter(key => key.starts_with("try/")).sorted()
    == model.map(it => "try/{it.code}").sorted()
  var recencies = List<Int>()
  for it in model {
    text = stored("try/{it.code}") else panic("its key is there")
    recency = text.strip_prefix(it.text())?.strip_suffix("}")?.to_int() else panic("it's {text}")
    if it.code != "1" { recencies.push(recency) }
  }

  for i in 1..recencies.size { expect recencies[i - 1] < recencies[i] }
}

type Act = look | turn | undo | unfold | hint | hand_back | deliver

// A visit loads the page, so all that it has of earlier visits is what's kept. That's why one visit
// from each kind of try will do here, and the next test can make long runs of them without a page.
test "with the sack full, any one visit leaves just what a plain list of tries says it should"
    with test_tabs {
  set_time_limit(120s)
  (code, act) = (each(Visited.oldest, :newest, :fresh, :numbered).code, each(Act.all))
  var model = full_sack()
  var now = ModelTry { code, turns: 0 }
  if code != Visited.fresh.code and (code != "1" or each(false, true)) {
    now = ModelTry { code, turns: each(0..=2), has_help: each(false, true) }
    if model.find_where(it => it.code == code) is some(at) {
      model[at] = now
    } else {
      model.push(now)
    }
  }

  tab = open_blank_tab()
  tab.set_frame_rate(2)
  for (key, text) in saves_of(model) { tab.store(:local, key, text) }

  tab.visit("/?letter={code}")
  expect tab.is_disabled("Undo") == (now.turns == 0)
  is_played = act is :turn | :hint | :deliver or (act is :undo | :unfold and now.turns > 0)
  match act {
    :look => {}
    :turn => {
      tab.press("t")
      now.turns += 1
    }
    :undo => {
      tab.press("ctrl+z")
      now.turns = max(0, now.turns - 1)
    }
    :unfold => {
      tab.press("u")
      now.turns = 0
    }
    :hint => {
      tab.press("h")
      now.has_help = true
    }
    :hand_back => hand_over(tab)
    :deliver => {
      watch_show_me(tab, 6s)
      hand_over(tab)
    }
  }

  if is_played { model_play(edit model, now) }
  if act == :deliver { _ = model.pop() }
  expect_kept(model, tab.stored_keys(:local), key => tab.stored(:local, key))
}

type Play = turn | unfold | hint | deliver

test "after any run of play, what's kept agrees with a plain list, from the oldest try to the newest" (
  plays: List<(Visited, Play)>,
) with Storage = FakeStorage() {
  // These tries have only turns, so one letter can stand in for them all.
  letter = letter_of("11")
  var model = full_sack()
  for (key, text) in saves_of(model) { _ = Storage.set(:local, key, text) }

  for (visited, play) in plays {
    mail = Mail { pick: pick_of(visited.code) }
    var now = copy model.first_where(it => it.code == visited.code)
      else ModelTry { code: visited.code, turns: 0 }
    var game = tries.resume(mail, letter)
    expect game.moves == List.filled(now.turns, Move.turn) and game.is_unaided != now.has_help
    match play {
      :turn => {
        _ = game.play(:turn)
        now.turns += 1
      }
      :unfold => {
        while game.undo() is not none {}

        now.turns = 0
      }
      :hint | :deliver => {
        game.accept_help()
        now.has_help = true
      }
    }

    tries.keep(mail, game)
    model_play(edit model, now)
    if play == :deliver {
      tries.end(mail)
      _ = model.pop()
    }

    expect_kept(model, Storage.keys(:local), key => Storage.get(:local, key))
  }
}
