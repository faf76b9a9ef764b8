import ./essay/opening { Opening }

view Page() {
  <main>
    <Opening/>
  </main>
}
