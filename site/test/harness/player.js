// Makes a player's moves. chromium.py runs this ahead of the page's own script.
{
  const verbs = {
    // A control is named by its label, or by its tooltip, which is how a quarrel's number is found.
    click(name) {
      const control = [...document.querySelectorAll("button, label")]
        .find(element => (element.ariaLabel ?? element.textContent) === name || element.title === name);
      if (!control) throw new Error(`the page has no "${name}"`);
      control.click();
    },
    leave() {
      dispatchEvent(new Event("blur"));
    },
    pace(name) {
      const select = document.querySelector("select");
      select.value = name;
      select.dispatchEvent(new Event("change", { bubbles: true }));
    },
    press(key) {
      for (const type of ["keydown", "keyup"]) {
        document.querySelector("main").dispatchEvent(new KeyboardEvent(type, { key, bubbles: true }));
      }
    },
  };

  window.player = {
    // Waits until the page has nothing more to do.
    settle: () => scheduler.postTask(() => {}, { priority: "background" }),
    async move(verb, target) {
      verbs[verb](target);
      await player.settle();
    },
  };
}
