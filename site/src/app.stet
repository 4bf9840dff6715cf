import icons { Icon }
import ./views/columns { Columns }

view Page() {
  <main>
    <header class="masthead">
      <Icon name={icons.fan}/>
      <hgroup>
        <h1>"Cooling Design Funnel"</h1>
        <p class="muted wide-only">
          "Drop an idea only when a rival beats it despite the uncertainty in both."
        </p>
      </hgroup>
    </header>
    <Columns/>
  </main>
}
