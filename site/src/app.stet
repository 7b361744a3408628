import ./welcome { Welcome }

view Page() {
  <div class="workshop light">
    <header>
      <h1>"Where the Chalk Marks Meet"</h1>
    </header>
    <main><Welcome/></main>
  </div>
}
