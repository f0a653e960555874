import widgets/toasts
import ./controls { EmphasisSlider, Legend }
import ./shelf { Shelf }
import ./stage { Stage }
import ./texts_panel { TextsPanel }

view Page() {
  <main class="page light">
    <header class="masthead">
      <hgroup>
        <h1>"Words Poured Into a Cat"</h1>
        <p>"Paste two people's writing, and see which words they share and which are their own."</p>
      </hgroup>
    </header>
    <section class="easel" aria-label="The picture">
      <Shelf/>
      <Stage/>
      <Legend/>
      <EmphasisSlider/>
    </section>
    <aside>
      <TextsPanel/>
    </aside>
    <toasts.ToastList/>
  </main>
}
