// The frame around whatever is selected.
import icons { Icon }
import ./session

pub view Card(title: Str, is_on_left: Bool, children: view()) {
  <section class="panel details" class.on-left={is_on_left} aria-label={title}>
    <header>
      <h2>{title}</h2>
      <button class="ghost icon small" aria-label="Close" on.click={session.select(:nothing)}>
        <Icon name={icons.x}/>
      </button>
    </header>
    children()
  </section>
}
