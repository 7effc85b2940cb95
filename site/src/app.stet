import ./picture { Picture }

view Page() {
  <main>
    <header class="masthead"><h1>"Putting Around the Parcel"</h1></header>
    <div class="table">
      <div id="stage"></div>
      <Picture/>
    </div>
  </main>
}
