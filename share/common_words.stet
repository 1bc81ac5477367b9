// The words that are never a part of a detail. The Repeats screen shows this list. It leaves out
// "may" and "will", and titles such as Lord and Judge, since those are often names.

pub data WordList { key kind: Text, words: Text }

pub const lists: List<WordList> = [
  WordList { kind: "Articles", words: "a an the" },
  WordList {
    kind: "Pronouns",
    words: """
      all another any anybody anyone anything both each either everybody everyone everything few he
      her hers herself him himself his i it its itself many me mine my myself neither nobody none
      nothing one oneself other others our ours ourselves several she some somebody someone
      something such that their theirs them themselves there these they this those us we what
      whatever which whichever who whoever whom whose you your yours yourself yourselves
      """,
  },
  WordList {
    kind: "Prepositions",
    words: """
      aboard about above across after against along alongside amid among amongst around as at before
      behind below beneath beside besides between beyond by concerning despite down during except for
      from in inside into like near of off on onto opposite out outside over past per regarding since
      through throughout till to toward towards under underneath unlike until up upon versus via with
      within without
      """,
  },
  WordList {
    kind: "Conjunctions",
    words: """
      although and because but how however if nor once or so than though unless when whenever where
      whereas wherever whether while whilst why yet
      """,
  },
  WordList {
    kind: "Auxiliary verbs",
    words: """
      am are be been being can cannot could did do does had has have having is might must ought shall
      should was were would
      """,
  },
  WordList {
    kind: "Contractions",
    words: """
      aren't can't couldn't didn't doesn't don't hadn't hasn't haven't he'd he'll i'd i'll i'm i've
      isn't it'll mustn't shan't she'd she'll shouldn't they'd they'll they're they've wasn't we'd
      we'll we're we've weren't won't wouldn't you'd you'll you're you've
      """,
  },
  WordList {
    kind: "Titles",
    words: "dame dr madam messrs miss mr mrs ms mx prof professor rev reverend sir",
  },
]
