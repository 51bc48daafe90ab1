// recording.py runs this ahead of the page's own script. It hands the page an AudioContext that renders
// into memory, and runs the page's frames by that context's clock. So a recording is made by the
// browser's real Web Audio, but comes out the same however busy the machine is.
{
  const frameSeconds = 1 / 50;

  const frameRequests = new Map();
  let lastRequest = 0;
  window.requestAnimationFrame = callback => {
    frameRequests.set(++lastRequest, callback);
    return lastRequest;
  };
  window.cancelAnimationFrame = request => frameRequests.delete(request);

  const runFrame = seconds => {
    const callbacks = [...frameRequests.values()];
    frameRequests.clear();
    for (const callback of callbacks) callback(seconds * 1000);
  };

  const errors = [];
  console.error = (...words) => errors.push(words.join(" "));
  addEventListener("error", event => errors.push(event.message));

  const toBase64 = samples => new Promise(resolve => {
    const reader = new FileReader();
    reader.onload = () => resolve(reader.result.split(",")[1]);
    reader.readAsDataURL(new Blob([samples]));
  });

  // The page makes no AudioContext until its first note, so it's not too late to replace that here.
  const record = async ({ seconds, sampleRate, moves, hasHall }) => {
    const context = new OfflineAudioContext(2, seconds * sampleRate, sampleRate);
    const renderOn = context.resume.bind(context);

    // As on a phone, the context starts suspended, and nothing is heard until the page resumes it.
    let wokeAt = Infinity;
    context.resume = async () => { wokeAt = Math.min(wokeAt, context.currentTime); };
    Object.defineProperty(context, "state", { get: () => (wokeAt < Infinity ? "running" : "suspended") });
    window.AudioContext = function () { return context; };

    // Without the hall's echo, whatever is heard is still being played.
    if (!hasHall) window.ConvolverNode = function () { return new GainNode(context, { gain: 0 }); };

    let rendering;
    for (let frame = 0; (frame + 1) * frameSeconds < seconds; frame++) {
      const reached = context.suspend(frame * frameSeconds);
      if (rendering) renderOn(); else rendering = context.startRendering();
      await reached;
      while (moves.length > 0 && moves[0][0] <= context.currentTime) {
        const [, verb, target] = moves.shift();
        await player.move(verb, target);
      }
      runFrame(context.currentTime);
      await player.settle();
    }

    renderOn();
    const sound = await rendering;
    if (errors.length > 0) throw new Error(`the page failed: ${errors[0]}`);
    return Promise.all([0, 1].map(side => toBase64(sound.getChannelData(side).fill(0, 0, wokeAt * sampleRate))));
  };

  window.recorder = { record };
}
