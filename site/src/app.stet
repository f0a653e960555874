import widgets/toasts
import ./controls { Caption, EmphasisSlider, Legend }
import ./print { SaveButton }
import ./shelf { Shelf }
import ./sketchpad { Sketchpad }
import ./stage { Stage }
import ./texts_panel { TextsPanel }
import ./word_card { WordCard }
import ./word_lists { UnplacedWords, WordTable }

view Page() {
  <main class="page light">
    <header class="masthead">
      <hgroup>
        <h1>"Words Poured Into a Cat"</h1>
        <p>"Paste two people's writing, and see which words they share and which are their own."</p>
      </hgroup>
      <SaveButton/>
    </header>
    <section class="easel" aria-label="The picture">
      <Shelf/>
      if sketchpad.is_open {
        <Sketchpad/>
      } else {
        <Stage/>
        <div class="key"><Legend/><Caption/></div>
        <EmphasisSlider/>
      }
    </section>
    <aside>
      <WordCard/>
      <TextsPanel/>
    </aside>
    <div class="lists">
      <UnplacedWords/>
      <WordTable/>
    </div>
    <toasts.ToastList/>
  </main>
}
