import ./board { Board }

view Page() {
  <main>
    <div class="stage"><Board/></div>
  </main>
}
