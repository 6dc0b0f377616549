// The six mornings that each sleeper can wake to. None of them mentions a memory, since those are
// told separately, and only if they were stirred.
import ../rules/morning { Outcome }
import ../rules/props { Prop }
import ./sleepers { Sleeper }

pub data Ending { title: Text, story: Text }

pub fn ending(sleeper: Sleeper, outcome: Outcome) -> Ending {
  match sleeper {
    :nell => for_nell(outcome)
    :otto => for_otto(outcome)
    :juno => for_juno(outcome)
  }
}

fn for_nell(outcome: Outcome) -> Ending {
  match outcome {
    :breakthrough => Ending {
      title: "Her name on the drawing",
      story: "At two minutes past nine, Nell stands up. “That's my bridge,” she says, quite"
        + " pleasantly. “Shall I show you how it stays up?” There are forty minutes of"
        + " questions, and they're all for her.",
    }
    :led_by(:comfort) => Ending {
      title: "It's only a bridge",
      story: "Nell lets him have his meeting, and takes a long lunch in the sun. She feels"
        + " perfectly fine. She'll feel perfectly fine next time, too.",
    }
    :led_by(:daring) => Ending {
      title: "A scene",
      story: "Nell climbs on the conference table and calls him a magpie. It's magnificent, and"
        + " for years people remember everything about it except the bridge.",
    }
    :led_by(:longing) => Ending {
      title: "Somewhere else",
      story: "Nell sits at the back and draws another bridge, for another river, a long way off."
        + " It's even better. She doesn't show it to anyone.",
    }
    :led_by(:dread) => Ending {
      title: "Next slide, please",
      story: "When he asks for someone to work the projector, Nell's hand goes up. She doesn't"
        + " miss a cue.",
    }
    :blank => Ending {
      title: "Five past nine",
      story: "Nell wakes with nothing in her head but the alarm. By the time she has wondered"
        + " what to do, people are clapping.",
    }
  }
}

fn for_otto(outcome: Outcome) -> Ending {
  match outcome {
    :breakthrough => Ending {
      title: "The ten o'clock ferry",
      story: "Otto crosses the harbor with a speech ready, and has lost it by the top step. Felix"
        + " opens the door and looks at him for a long time. “You're late,” he says, and"
        + " fetches another plate.",
    }
    :led_by(:comfort) => Ending {
      title: "The good old days",
      story: "Otto spends a happy day with the photograph albums. The brother in there is so easy"
        + " to get on with that it seems a pity to trouble the other one.",
    }
    :led_by(:daring) => Ending {
      title: "Round two",
      story: "Otto marches straight into the party to settle things once and for all. They are"
        + " speaking again, and can be heard on both sides of the water.",
    }
    :led_by(:longing) => Ending {
      title: "The card",
      story: "Otto writes four pages, and stands at the mailbox until the last collection has"
        + " gone. He puts them in the drawer with the other ten.",
    }
    :led_by(:dread) => Ending {
      title: "Twelve years",
      story: "At noon the telephone rings nine times. Otto stands beside it, and thinks that it's"
        + " probably someone selling something.",
    }
    :blank => Ending {
      title: "A Tuesday",
      story: "Otto oils the gate and does the crossword. At bedtime he notices the date, and"
        + " stands there with one sock on.",
    }
  }
}

fn for_juno(outcome: Outcome) -> Ending {
  match outcome {
    :breakthrough => Ending {
      title: "Hand up",
      story: "Before the bell has stopped, Juno's hand is in the air. “It wasn't Theo. It was"
        + " me.” She loses a week of recess. Theo stays in too, and on Thursday they find"
        + " Biscuit asleep in the piano.",
    }
    :led_by(:comfort) => Ending {
      title: "A tummy ache",
      story: "Juno discovers that she's too ill for school, and spends the day in a blanket. It's"
        + " lovely. It will all still be there tomorrow.",
    }
    :led_by(:daring) => Ending {
      title: "The rescue mission",
      story: "If there's a hamster, there's no crime. Juno is found at eleven, in the ceiling,"
        + " with a carrot. Theo is assumed to have put her up to it.",
    }
    :led_by(:longing) => Ending {
      title: "The best eraser",
      story: "Juno leaves her best eraser on Theo's desk, and then her pudding, and then her"
        + " shoes. He's puzzled, and he's still in trouble.",
    }
    :led_by(:dread) => Ending {
      title: "Not a word",
      story: "The teacher asks if anyone has anything to add. Juno studies her desk. Theo looks"
        + " at her once, and then doesn't again.",
    }
    :blank => Ending {
      title: "Odd socks",
      story: "Juno sleeps late and runs for the bus. She doesn't think of Theo at all, until she"
        + " sees him sitting with someone else.",
    }
  }
}

test "no ending brings up a prop by itself" (sleeper: Sleeper, outcome: Outcome) {
  story = ending(sleeper, outcome).story.lower_ascii()
  expect Prop.all.all(prop => not story.contains(prop.name))
}
