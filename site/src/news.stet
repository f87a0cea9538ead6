// What the news says of the game. The panel and the headline only show what's chosen here.
import ./aim
import ./session
import ./words

// The `headline` is the newest of a hint, a Restart's offer and the bats' being shut in.
pub data News { title: Text? = none, sentences: List<Text>, headline: Text? = none }

pub live current = choose()

fn choose() -> News {
  if session.falling is some(crack) { return News { sentences: tell_of_rain(crack) } }
  advice = session.hint.map(hint => words.advice(hint))
  match session.outcome {
    :won => News {
      title: words.won,
      sentences: [words.verdict(session.moves.size, session.level.par)],
    }
    :bats_shut_in => News {
      title: words.shut_in,
      sentences: [advice else words.way_to_free_bats],
      headline: advice else words.shut_in,
    }
    :growing => {
      // A Restart ends any hint, so one that stands is newer than the offer.
      var standing = List<Text>()
      if not session.dropped.is_empty() { standing.push(words.offer(session.dropped.size)) }
      if advice is some(sentence) { standing.push(sentence) }
      sentences = standing + tell_of_aim()
      if sentences.is_empty() { return News { sentences: [words.invitation] } }
      News { sentences, headline: standing.last() }
    }
  }
}

fn tell_of_rain(crack: Int) -> List<Text> {
  if aim.current?.crack is some(next) and next != crack {
    return [words.falling(crack), words.second_tap(next)]
  }

  [words.falling(crack)]
}

// A hint's own words stand in for its forecast.
fn tell_of_aim() -> List<Text> {
  aimed = aim.current else return []
  match aimed.by {
    :pointer => [words.forecast(session.game, aimed.crack)]
    :finger => [words.forecast(session.game, aimed.crack), words.second_tap(aimed.crack)]
    :hint => []
  }
}
