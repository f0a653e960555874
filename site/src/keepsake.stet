// What the person has written and chosen, and the words that follow from it.
import ./little_words { little_words }
import ./ranking { rank }
import ./shapes
import ./spelling { mentions }
import ./vocabulary { tally }

const nells_letters: Str = embed "letters/nell.txt"
const tomas_letters: Str = embed "letters/tomas.txt"

pub live vocabulary = tally(mentions(nells_letters), mentions(tomas_letters))
pub live words = rank(@vocabulary, 50, little_words())
pub live silhouette = shapes.cat
