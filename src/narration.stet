// Puts what happens on the hill into words.
import ./chamber { Eruption }
import ./game { Game, Refusal, Trouble }
import ./notes

pub table of_refusal(refusal: Refusal) -> Str {
  :edge             => "You're not leaving without that notebook."
  :sinkhole         => "That sinkhole goes all the way down."
  :water            => "The water is scalding. Dried mud would bridge it."
  :wet_mud          => "That mud is still wet. It takes three turns to dry."
  :too_high         => "That's too high. You can only climb one level at a time."
  :too_low          => "That's too far down. You can only step down one level at a time."
  :no_stone         => "There's no stone here. Stand on one to pick it up."
  :stone_in_the_way => "There's a stone here already."
  :already_won      => "You have your notebook back."
}

table of_trouble(trouble: Trouble) -> Str {
  :out_of_mud => "The hill has run out of mud."
  :hemmed_in  => "You're hemmed in."
}

table advice_for(trouble: Trouble) -> Str {
  :out_of_mud => "If there's no way across, press U to undo or R to restart."
  :hemmed_in  => "If waiting doesn't open a way out, press U to undo."
}

pub fn warning(trouble: Trouble) -> Text { "{of_trouble(trouble)} {advice_for(trouble)}" }

// This has to fit in the one row that the third tip leaves.
pub fn warning_under_tip(trouble: Trouble, is_following_tip: Bool) -> Text {
  of_trouble(trouble) + if is_following_tip { " Keep following the tip." } else { "" }
}

// Tells what the vents did in the latest turn, in alphabetical order.
pub fn of_turn(game: Game) -> Text {
  eruptions = game.hill.chambers.filter_map(chamber => chamber.eruption)
  var sentences =
    eruptions.sorted_by(eruption => eruption.vent.name).map(eruption => of_eruption(eruption, game))
  for sighting in notes.sightings(game) {
    if sighting.sign is :bubbling { sentences.push("{sighting.name} is bubbling.") }
  }

  sentences.join(" ")
}

fn of_eruption(eruption: Eruption, game: Game) -> Text {
  verb = match eruption.units {
    0..=4 => "hiccups"
    5 => "burps"
    else => "belches"
  }

  event = "{eruption.vent.name} {verb} {eruption.units} mud"
  match eruption.knocks {
    [] => "{event}."
    [vent] if vent.spot == game.geologist => "{event}, and {vent.name} knocks under your boots!"
    [vent] => "{event}, and {vent.name} knocks under its stone!"
    else => {
      names = eruption.knocks.map(vent => "{vent.name}").sorted()
      "{event}, and {names.join(" and ")} knock together!"
    }
  }
}

pub fn of_win(turns: Size, par: Size) -> Text {
  score = if turns > par {
    "{turns - par} over par"
  } else if turns < par {
    "{par - turns} under par"
  } else {
    "right on par"
  }

  "Your notebook, only slightly muddy! That took {turns} turns, {score}."
}
