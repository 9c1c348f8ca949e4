import ./views/workbench { Workbench }

view Page() {
  <div class="app dark">
    <main><Workbench/></main>
  </div>
}
