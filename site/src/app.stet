import ./board { Board }

view Page() {
  <main>
    <header class="masthead">
      <hgroup>
        <h1>"An Hourglass of Dice"</h1>
        <p>"Make a hundred dice ring a bell after about thirty shakes."</p>
      </hgroup>
    </header>
    <div class="bench">
      <div class="machine"><Board/></div>
    </div>
  </main>
}
