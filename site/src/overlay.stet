// Which dialog is open, and the frame that they all share.
import icons { Icon }
import widgets/dialog

pub type Overlay = receipt | board | word_book | help

pub var shown: Overlay? = none

pub fn show(overlay: Overlay) { @shown = overlay }

pub fn close() { @shown = none }

pub view Card(title: Str, children: view()) {
  <dialog.Dialog class="card-dialog" aria-label={title} on.close={close()}>
    <header>
      <h2>{title}</h2>
      <button class="ghost icon" aria-label="Close" on.click={close()}>
        <Icon name={icons.x}/>
      </button>
    </header>
    children()
  </dialog.Dialog>
}
