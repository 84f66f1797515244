// The people of the island, and all that they say. Five of them were out on any one night.
import ./night { Gear }

// `loss` follows "I" in a confession and a name in the history, so it has no "my", "her" or "his".
// The three losses can come in any order. `look` is how the thing comes up on the grapnel.
pub data Belonging { name: Str, loss: Str, look: Str }

pub data Islander {
  name: Str,
  trade: Str,
  manner: Str,
  errand: Str,
  anchor: Belonging,
  keepsake: Belonging,
  line: Belonging,
  dread: Str,
  relief: Str,     // on being cleared
  owning_up: Str,  // on being named
  sender: Str,
  message: Str,  // the first one through, if this is who did it
}

pub fn Islander.belonging(self, gear: Gear) -> Belonging {
  match gear {
    :anchor => @anchor
    :keepsake => @keepsake
    :line => @line
  }
}

pub const islanders: [Islander; 8] = [
  Islander {
    name: "Morag",
    trade: "baker",
    manner: "is still floury to the elbows",
    errand: """
      My brother keeps the lighthouse. He turned sixty and wanted no fuss, so I rowed the fuss out
      to him.
      """,
    anchor: Belonging {
      name: "anchor rope",
      loss: """
        anchored to mend the icing, snagged something, and sawed through the rope with a bread knife
        """,
      look: "sawn through, with crumbs in the cut",
    },
    keepsake: Belonging {
      name: "cake tin",
      loss: "bailed with the spare cake tin and threw out the tin as well",
      look: "with a small crab in residence",
    },
    line: Belonging {
      name: "bunting",
      loss: "let the wind have the bunting",
      look: "still wishing someone a HAPPY BIR",
    },
    dread: "I felt it twang. Sixty years without a fuss, and now this.",
    relief: """
      Oh, you lovely creature. I've been kneading the same loaf since four. It's yours, it'll be
      like a brick. I'm going to lie down on the flour sacks.
      """,
    owning_up: "I thought so. Well. It was a very good cake.",
    sender: "the lighthouse",
    message: """
      Morag. I said no fuss. I have had three slices and I keep going back to look at the candles.
      Nobody else ever remembers. Come again when I'm sixty-one.
      """,
  },
  Islander {
    name: "Ewan",
    trade: "postman",
    manner: "is wringing out a cap that's already dry",
    errand: """
      There's one letter I've carried for eleven years, and it's my own. Last night I took it out to
      Isla on the night ferry.
      """,
    anchor: Belonging {
      name: "anchor rope",
      loss: "anchored to reread page nine, stuck fast, and cut the rope with a letter opener",
      look: "tied with a tidy parcel knot",
    },
    keepsake: Belonging {
      name: "bicycle bell",
      loss: "rang the bicycle bell for a foghorn until it flew off",
      look: "which gives one wet ting",
    },
    line: Belonging {
      name: "red twine",
      loss: "unwound a whole ball of red twine to find the way home, and dropped the end",
      look: "wound around everything it could reach",
    },
    dread: "And now if she answers, it can't get here. I've stopped the post. Me.",
    relief: """
      Not me? Could you say it again, so I can sign for it? Thank you. I'll just shut my eyes here
      on the parcels for a... for a...
      """,
    owning_up: "Aye. Eleven years late, and I broke the reply. Do your splice. I'll not look.",
    sender: "Isla, on the mainland",
    message: """
      Ewan, I have read all fourteen pages and dried them on the radiator. You could have stopped
      after the first line. Yes. Obviously yes. Home on Friday's boat.
      """,
  },
  Islander {
    name: "Priya",
    trade: "doctor",
    manner: "keeps taking her own pulse",
    errand: """
      Old Dr Munro has a chest cold out on the far holm, and won't be seen by a beginner of fifty.
      So I happened to be passing, with soup.
      """,
    anchor: Belonging {
      name: "anchor rope",
      loss: "anchored to warm the soup, caught on something, and amputated the rope",
      look: "with a beautifully clean incision",
    },
    keepsake: Belonging {
      name: "soup flask",
      loss: "put the second flask of soup down on a seat that wasn't there",
      look: "lentil, and still faintly warm",
    },
    line: Belonging {
      name: "bandage",
      loss: "bound a cracked oar with bandage, and watched the lot unroll astern",
      look: "giving firm support to some kelp",
    },
    dread: "Do no harm. It's the very first thing they teach you.",
    relief: """
      A negative result. I give people those all week, and I never knew that it went to the knees.
      I'm prescribing myself nine hours.
      """,
    owning_up: "Thank you for telling me plainly. It's how I'd have done it.",
    sender: "Dr Munro",
    message: """
      Dr Priya: Patient much improved. Soup correctly indicated. I have been meaning for twelve
      years to say that the island is in better hands than it was in mine. Do not reply.
      """,
  },
  Islander {
    name: "Tam",
    trade: "crabber",
    manner: "addresses the whole thing to his boots",
    errand: """
      Dad's eighty-four and his pots catch nothing now. So I go out at night and put my crabs in
      them. He thinks he's still got the knack.
      """,
    anchor: Belonging {
      name: "anchor rope",
      loss: "anchored to sort out the best crabs, fouled something heavy, and cut loose",
      look: "more splice than rope",
    },
    keepsake: Belonging {
      name: "crab pot",
      loss: "got nipped, and let go of a whole crab pot",
      look: "which has caught a crab, for once",
    },
    line: Belonging {
      name: "float line",
      loss: "cut a float line out of the propeller",
      look: "its corks too sodden to care",
    },
    dread: """
      Thirty years I've known where that cable lies. It'll all come out, and then Dad'll know.
      """,
    relief: """
      Right. Good. That's... there's some salt in my eye. Dad's on the quay showing everyone his
      catch. I'll go and be amazed, and then bed.
      """,
    owning_up: "Aye, well. Only don't tell Dad what I was out for.",
    sender: "Tam's dad, who has typed it with one finger",
    message: """
      SON. I HAVE NOT PUT BAIT IN THOSE POTS FOR THREE YEARS. I JUST LIKE TO SEE WHICH ONES YOU
      PICKED FOR ME. WEAR A HAT IN THAT FOG. DAD
      """,
  },
  Islander {
    name: "Bea",
    trade: "teacher",
    manner: "puts her hand up before she speaks",
    errand: """
      Little Finn left his rabbit on the rocks at the school picnic, and he was off to the hospital
      on the dawn boat. He can't be brave without it.
      """,
    anchor: Belonging {
      name: "anchor rope",
      loss: """
        anchored to listen for the shore, hooked something, and snipped through the rope with safety
        scissors
        """,
      look: "snipped, slowly, by very blunt scissors",
    },
    keepsake: Belonging {
      name: "handbell",
      loss: "called the seals to order and lost hold of the school handbell",
      look: "full of sand, and quiet at last",
    },
    line: Belonging {
      name: "kite string",
      loss: "sounded the depth with a kite string, and ran out of string",
      look: "with a paper bow on every yard",
    },
    dread: "I always tell them it's better to own up. I hadn't realized how horrible it is.",
    relief: """
      Oh! Oh, well done. And you showed your working. It's silent reading all morning, and I shall
      be doing mine with my eyes closed.
      """,
    owning_up: "Then I'll write to everyone and say sorry. In my best handwriting.",
    sender: "the children's ward",
    message: """
      Dear Miss Bea, I had my tonsils out and Rabbit did too. He says it was dark on the rocks but
      he knew you would come. We are having ice cream. Love from Finn (6)
      """,
  },
  Islander {
    name: "Oskar",
    trade: "fiddler",
    manner: "is still in his wedding suit",
    errand: """
      Every year on our day I row out and play Annie her waltz, where we scattered her. I wasn't
      going to let a fog say otherwise.
      """,
    anchor: Belonging {
      name: "anchor rope",
      loss: "anchored to tune up, heard the rope sing a bad B flat, and cut it",
      look: "smelling faintly of rosin",
    },
    keepsake: Belonging {
      name: "music stand",
      loss: "took a bow and knocked the music stand overboard",
      look: "folded the wrong way, as they always are",
    },
    line: Belonging {
      name: "string of lights",
      loss: "swept a string of lights off the mast with an elbow",
      look: "no more tangled than usual",
    },
    dread: """
      Our daughter always writes on the day, and I've cut her off. Annie would have laughed. I
      can't, yet.
      """,
    relief: """
      Ah. That's a sweet note to end on. I'll hang up the suit, then. Do you know, I think I could
      sleep in the middle of the bed.
      """,
    owning_up: "So it was a B flat. Forty years of playing, and that's the note they'll remember.",
    sender: "Oskar's daughter, in Halifax",
    message: """
      Papa, I know where you were last night. I played it too, in the kitchen, at the same hour, and
      the baby danced. She has Mum's terrible timing. We're coming for the summer.
      """,
  },
  Islander {
    name: "Nuala",
    trade: "shepherd",
    manner: "has a very old dog asleep inside her coat",
    errand: """
      Fly's blind now, and done with work. I took her over to the summer grazing, so she could smell
      the sheep and tell them off once more.
      """,
    anchor: Belonging {
      name: "anchor rope",
      loss: "anchored to tuck in the dog, couldn't haul up again, and took the shears to the rope",
      look: "shorn, with wool in the strands",
    },
    keepsake: Belonging {
      name: "dog bowl",
      loss: "rinsed the dog bowl over the side, too thoroughly",
      look: "with FLY on it in nail polish",
    },
    line: Belonging {
      name: "sheep netting",
      loss: "kicked a roll of sheep netting off the stern",
      look: "penning one puzzled flounder",
    },
    dread: "The vet was to send her results today. It was me, and the dog had no part in it.",
    relief: """
      D'you hear that, Fly? That'll do. That'll do, girl. That thumping is her tail. We're going to
      share the hearthrug, and the sheep can see to themselves.
      """,
    owning_up: "I'll take that. Just put in your report that the dog advised against it.",
    sender: "the vet",
    message: """
      Nuala, Fly's results are back, and it's nothing but age. She has another summer in her, and
      maybe two. Whatever you're doing for her, keep on. I wish I were your dog.
      """,
  },
  Islander {
    name: "Yusuf",
    trade: "mechanic",
    manner: "has wiped his hands so often that they're clean",
    errand: """
      Callum and I haven't spoken since the regatta, nine years ago. But I could hear his engine was
      wrong, so I went out to his mooring and fixed it.
      """,
    anchor: Belonging {
      name: "anchor rope",
      loss: "anchored to look for a washer, jammed solid, and went through the rope with a hacksaw",
      look: "black with thumbprints",
    },
    keepsake: Belonging {
      name: "oil can",
      loss: "oiled a squeaky oarlock, and then fumbled the oil can",
      look: "wearing a limpet like a cap",
    },
    line: Belonging {
      name: "fuel hose",
      loss: "mistook the spare fuel hose for an eel, and acted accordingly",
      look: "which does look like an eel",
    },
    dread: """
      I mend things. It's all I'm for. And I go out one night and break the biggest thing we have.
      """,
    relief: """
      You've checked it twice? No, don't, I trust you. Listen to that. That's my head, not rattling.
      If anyone wants me, I'm under the van, and I'm not fixing it.
      """,
    owning_up: "Fair enough. Can I hold something while you mend it? I'd like to hold something.",
    sender: "Callum, at sea",
    message: """
      She started first time. Only one man alive tightens a nut like that. You did cross the line
      first, Yusuf, and I've always known it. I've missed you. Pint?
      """,
  },
]
