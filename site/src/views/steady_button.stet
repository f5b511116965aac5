// A button for a step that a double click or tap would take twice, either because it can be taken
// again or because another button slides under the pointer. They all pause after any is pressed.

action pause() {
  skip if running

  await sleep(500ms)
}

pub view SteadyButton(on.choose, children: view(), ...button) {
  fn choose() {
    if pause.running { return }
    pause()
    on.choose()
  }

  <button on.click={choose()} ...>children()</button>
}
