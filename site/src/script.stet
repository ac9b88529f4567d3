// The words of each scene.
import ./rules/story { Ending, Scene }

pub data Lines {
  title: Text,
  // These three are in the earlier panel.
  caption: Text,
  ringmaster: Text,
  clown: Text,
  // These two are the stumble, and the noise that it makes.
  stumble: Text,
  noise: Text,
  // The page ends with one of these, which leads to the next scene on that branch.
  if_saved: Text,
  if_netted: Text,
}

pub fn lines(scene: Scene) -> Lines {
  match scene {
    :bulb => Lines {
      title: "The Wrong Ladder",
      caption: "Mr. Watts came to change a light bulb. He went up the wrong ladder.",
      ringmaster: "Here he is at last! Our wire walker!",
      clown: "I’m only here about the bulb.",
      stumble: "The dust up here tickles his nose.",
      noise: "ACHOO!",
      if_saved: "Everyone thinks he meant it. Someone passes up the tea things.",
      if_netted: "Everyone thinks he’s the high diver. Someone finds him a rubber duck.",
    }
    :teacups => Lines {
      title: "Tea for Nine",
      caption: "He is far too polite to put the teacups down.",
      ringmaster: "The Great Wattini will now serve tea!",
      clown: "It’s Watts. From Maintenance.",
      stumble: "His hand shakes, and all nine cups rattle.",
      noise: "CLATTER!",
      if_saved: "Not a drop is spilled. Tea, of course, calls for cake.",
      if_netted: "What a dive! They swap the teacups for a goldfish.",
    }
    :duck => Lines {
      title: "A Sitting Duck",
      caption: "They have sent him back up, with a duck in case of splashes.",
      ringmaster: "The Daring Wattini will dive again!",
      clown: "That wasn’t a dive.",
      stumble: "The duck’s beak snags his tape measure.",
      noise: "ZZZIP!",
      if_saved: "So he’s a wire walker after all! That calls for a cake.",
      if_netted: "Another perfect dive! He has earned a goldfish.",
    }
    :cake => Lines {
      title: "A Piece of Cake",
      caption: "The cake was meant for a wedding. The wedding is in row three.",
      ringmaster: "Four whole tiers, and no hands!",
      clown: "I am using a hand.",
      stumble: "He wonders how tall the cake is, and out shoots his tape measure.",
      noise: "ZZZIP!",
      if_saved: "The bride’s granny wants a closer look, and won’t leave her chair.",
      if_netted: "A splendid dive! Next time he must do it with a bathtub.",
    }
    :goldfish => Lines {
      title: "Out of His Depth",
      caption: "The goldfish is called Gerald. Gerald does not like heights.",
      ringmaster: "Two divers for the price of one!",
      clown: "Don’t look down, Gerald.",
      stumble: "Gerald splashes. He slips, and a shoe flies off.",
      noise: "WHOOPS!",
      if_saved: "Bravo! A granny in row three asks for a ride.",
      if_netted: "Gerald loved it, and would like a bigger bowl.",
    }
    :armchair => Lines {
      title: "The Best Seat in the House",
      caption: "Granny has brought her armchair, and her knitting.",
      ringmaster: "Is there nothing he can’t carry?",
      clown: "Could you reach that bulb, madam?",
      stumble: "Her knitting needle hooks his hat off.",
      noise: "OOPS!",
      if_saved: "Granny enjoyed that, but feels that it needs music.",
      if_netted: "Granny hasn’t had such fun in years. She lends him her boat.",
    }
    :bathtub => Lines {
      title: "Bath Night",
      caption: "Nobody remembered to let the water out.",
      ringmaster: "The highest bath in history!",
      clown: "You want a plumber. I do bulbs.",
      stumble: "The soap shoots out, and takes his hat with it.",
      noise: "PLIP!",
      if_saved: "A clean recovery! The band sends up its piano.",
      if_netted: "What a splash! Only a boat could top that.",
    }
    :piano => Lines {
      title: "A Grand Piano",
      caption: "It took eleven people to get the piano up the ladder.",
      ringmaster: "And now, a little light music!",
      clown: "Light! Yes! About the light…",
      stumble: "The lid drops on all the low notes.",
      noise: "PLONNG!",
      if_saved: "“He’ll bring the house down!” they cry, and go to fetch one.",
      if_netted: "He goes down on a high note. The circus sends for its whale.",
    }
    :boat => Lines {
      title: "All at Sea",
      caption: "The boat is forty miles from the sea, and thirty feet above it.",
      ringmaster: "Admiral Wattini sets sail!",
      clown: "I get seasick on escalators.",
      stumble: "He tries to see how deep it is, with his tape measure.",
      noise: "ZZZIP!",
      if_saved: "Land ahoy! For the finale, he’ll carry a whole house.",
      if_netted: "Man overboard! For the finale, there can only be a whale.",
    }
    :cottage => Lines {
      title: "Bringing the House Down",
      caption: "The bulb is very close now. So is the cottage.",
      ringmaster: "The grand finale! Hold on to your hats!",
      clown: "Nearly… there…",
      stumble: "He wipes his feet for the doormat, and loses a shoe.",
      noise: "WHOOPS!",
      if_saved: "And there, right by his nose, is the bulb.",
      if_netted: "The new bulb flies out of his hand, and up, and up…",
    }
    :whale => Lines {
      title: "A Whale of a Time",
      caption: "The bulb is very close now. The whale is being very good.",
      ringmaster: "The grand finale! Umbrellas up!",
      clown: "Please don’t sing.",
      stumble: "The whale sings.",
      noise: "AWOOOO!",
      if_saved: "And there, right by his nose, is the bulb.",
      if_netted: "The new bulb flies out of his hand, and up, and up…",
    }
  }
}

pub data Farewell { title: Text, caption: Text }

pub fn farewell(ending: Ending) -> Farewell {
  match ending {
    :star => Farewell {
      title: "A Star Is Born",
      caption: "He never once touched the net. The circus offers him top billing for life, and he hands them a bill for one light bulb.",
    }
    :job_done => Farewell {
      title: "A Job Well Done",
      caption: "There were ups, and there were downs, but the bulb is changed. Nobody had noticed that it was out.",
    }
    :lucky_drop => Farewell {
      title: "A Lucky Drop",
      caption: "…and spins itself neatly into the socket. From the net, Mr. Watts says that it’s how he always does it.",
    }
    :net_tester => Farewell {
      title: "Nothing but Net",
      caption: "…and down again. The light stays out, and the circus hires him as Chief Net Tester. He sleeps very well in the dark.",
    }
  }
}
