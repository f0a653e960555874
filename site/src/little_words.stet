// The English words that every text is full of, and that would crowd out the telling ones.
import ./spelling { mentions }

const listed = """
  a about above after again against all also am an and any are around as at be because been before
  being below beside between both but by can can't cannot could couldn't did didn't do does doesn't
  doing don't down during each every few for from had hadn't has hasn't have haven't having he he'd
  he'll he's her here hers herself him himself his how i i'd i'll i'm i've if in into is isn't it
  it's its itself just let's like may me might more most much must my myself no nor not now of off
  on once one only onto or other our ours ourselves out over own same shall she she'd she'll she's
  should shouldn't since so some such than that that's the their theirs them themselves then there
  there's these they they'd they'll they're they've this those though through to too under until up
  upon us very was wasn't we we'd we'll we're we've were weren't what what's when where which while
  who whom why will with won't would wouldn't you you'd you'll you're you've your yourself
  """

pub fn little_words() -> List<Text> { listed.words().list().map(word => "{word}") }

// "Will" and "may" aren't little while they're a word of one of the writers' names.
pub fn little_words_for(names: [Text]) -> List<Text> {
  named = names.flat_map(name => mentions(name).map(mention => mention.word))
  little_words().filter(word => not (word is "will" | "may" and named.has(word)))
}
