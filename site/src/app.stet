import ./views/top_bar { TopBar }

view Page() {
  <main class="console">
    <TopBar/>
  </main>
}
