import ./page/stage { Stage }

view Page() {
  <div class="salon">
    <header class="masthead">
      <h1>"The Braid Portrait Salon"</h1>
    </header>
    <main class="studio"><Stage/></main>
  </div>
}
