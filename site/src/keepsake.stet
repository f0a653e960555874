// What the person has chosen, and the words that follow from it.
import json { Json }
import storage
import ./little_words { little_words }
import ./ranking { rank }
import ./rates { Emphasis }
import ./shapes
import ./writers

data Choices { emphasis: Emphasis = 50, skips_little_words: Bool = true }
Choices is Json

live choices = storage.slot("choices", Choices {})

pub live emphasis = @choices.value.emphasis
pub live skips_little_words = @choices.value.skips_little_words
pub live silhouette = shapes.cat

live skipped = if @skips_little_words { little_words() } else { Set<Text>() }
pub live words = rank(writers.vocabulary, @emphasis, @skipped)

pub fn set_emphasis(chosen: Emphasis) { @choices.change(it => it.emphasis = chosen) }
pub fn skip_little_words(skips: Bool) { @choices.change(it => it.skips_little_words = skips) }
