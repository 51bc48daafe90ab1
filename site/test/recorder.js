// listen.py loads this ahead of the page's own script. It hands the page an AudioContext that renders
// into memory, and runs the page's frames by that context's clock. So a recording is made by the
// browser's real Web Audio, but comes out the same however busy the machine is.
{
  const { seconds, sampleRate, moves, hasHall } = JSON.parse(document.currentScript.dataset.plan);
  const frameSeconds = 1 / 50;

  const context = new OfflineAudioContext(2, seconds * sampleRate, sampleRate);
  const renderOn = context.resume.bind(context);

  // As on a phone, the context starts suspended, and nothing is heard until the page resumes it.
  let wokeAt = Infinity;
  context.resume = async () => { wokeAt = Math.min(wokeAt, context.currentTime); };
  Object.defineProperty(context, "state", { get: () => (wokeAt < Infinity ? "running" : "suspended") });
  window.AudioContext = function () { return context; };

  // Without the hall's echo, whatever is heard is still being played.
  if (!hasHall) window.ConvolverNode = function () { return new GainNode(context, { gain: 0 }); };

  const frameRequests = new Map();
  let lastRequest = 0;
  window.requestAnimationFrame = callback => {
    frameRequests.set(++lastRequest, callback);
    return lastRequest;
  };
  window.cancelAnimationFrame = request => frameRequests.delete(request);

  const settle = () => scheduler.postTask(() => {}, { priority: "background" });

  const runFrame = () => {
    const callbacks = [...frameRequests.values()];
    frameRequests.clear();
    for (const callback of callbacks) callback(context.currentTime * 1000);
  };

  const player = {
    click(name) {
      const control = [...document.querySelectorAll("button, label")]
        .find(element => (element.ariaLabel ?? element.textContent) === name);
      if (!control) throw new Error(`the page has no "${name}" at ${context.currentTime} s`);
      control.click();
    },
    leave() {
      dispatchEvent(new Event("blur"));
    },
    pace(name) {
      const select = document.querySelector("select");
      select.value = name;
      select.dispatchEvent(new Event("change", { bubbles: true }));
    },
    press(key) {
      for (const type of ["keydown", "keyup"]) {
        document.querySelector("main").dispatchEvent(new KeyboardEvent(type, { key, bubbles: true }));
      }
    },
  };

  const record = async () => {
    while (!document.querySelector("main")) await settle();

    let rendering;
    for (let frame = 0; (frame + 1) * frameSeconds < seconds; frame++) {
      const reached = context.suspend(frame * frameSeconds);
      if (rendering) renderOn(); else rendering = context.startRendering();
      await reached;
      while (moves.length > 0 && moves[0][0] <= context.currentTime) {
        const [, verb, target] = moves.shift();
        player[verb](target);
        await settle();
      }
      runFrame();
      await settle();
    }

    renderOn();
    const sound = await rendering;
    return new Blob([0, 1].map(side => sound.getChannelData(side).fill(0, 0, wokeAt * sampleRate)));
  };

  const send = (path, body) => fetch(path, { method: "POST", body });
  console.error = (...words) => send("/error", words.join(" "));
  addEventListener("error", event => send("/error", event.message));
  record().then(sound => send("/recording", sound), error => send("/error", `${error}`));
}
