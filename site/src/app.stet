import ./rules/dictionary

view Page() {
  <main class="flow narrow">
    <h1>"The Meddling Message Tubes"</h1>
    <p>"The office knows {dictionary.all_words().size.with_commas()} words."</p>
  </main>
}
