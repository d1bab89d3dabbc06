// A dialog's title, with its Close button.
import icons { Icon }

// `id` is the title's, for the dialog's aria-labelledby.
pub view DialogHeader(id: HtmlName, title: Str, on.close) {
  <header>
    <h2 id={id}>{title}</h2>
    <button class="ghost icon" aria-label="Close" on.click={on.close()}>
      <Icon name={icons.x}/>
    </button>
  </header>
}
