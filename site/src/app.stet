import ./stage { Stage }

view Page() {
  <main>
    <h1>"Words Poured Into a Cat"</h1>
    <Stage/>
  </main>
}
