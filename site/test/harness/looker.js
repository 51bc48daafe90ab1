// looking.py runs this in the page. It measures a screenshot where the elements are.
{
  // Gives a function that lists the luminances within a box, as WCAG defines them.
  const read = async png => {
    const picture = await createImageBitmap(new Blob([Uint8Array.from(atob(png), byte => byte.charCodeAt(0))]));
    const pen = new OffscreenCanvas(picture.width, picture.height).getContext("2d");
    pen.drawImage(picture, 0, 0);
    const linear = byte => (byte <= 10 ? byte / 3294.6 : ((byte / 255 + 0.055) / 1.055) ** 2.4);
    return ({ x, y, width, height }) => {
      const { data } = pen.getImageData(...[x, y, width, height].map(side => Math.round(side * devicePixelRatio)));
      const luminance = at => 0.2126 * linear(data[at]) + 0.7152 * linear(data[at + 1]) + 0.0722 * linear(data[at + 2]);
      return Array.from({ length: data.length / 4 }, (_, pixel) => luminance(4 * pixel));
    };
  };

  const contrast = (one, other) => (Math.max(one, other) + 0.05) / (Math.min(one, other) + 0.05);

  // Most of a letter's box is its background.
  const background = pixels => pixels.toSorted((one, other) => one - other)[pixels.length >> 1];

  window.looker = {
    // For each row of stars, how many are filled in.
    async solidStars(png, selector) {
      const pixelsIn = await read(png);
      const isSolid = star => {
        const box = star.getBoundingClientRect();
        const middle = { x: box.x + box.width / 2 - 0.5, y: box.y + box.height * 0.55, width: 1, height: 1 };
        const behind = background(pixelsIn(box));
        return pixelsIn(middle).every(pixel => contrast(pixel, behind) >= 3);
      };
      return [...document.querySelectorAll(selector)].map(row => [...row.children].filter(isSolid).length);
    },
    // Each run of words that shows in a match, and how well it stands out.
    async contrasts(png, selector) {
      const pixelsIn = await read(png);
      const found = [];
      for (const texts = document.createTreeWalker(document.body, NodeFilter.SHOW_TEXT); texts.nextNode(); ) {
        const { parentElement: element, data: words } = texts.currentNode;
        if (!words.trim() || !element.closest(selector) || !element.checkVisibility({ opacityProperty: true })) continue;
        if (element.closest(".stars, .sr-only, option, [aria-disabled=true]")) continue;
        const range = new Range();
        range.selectNode(texts.currentNode);
        const pixels = pixelsIn(range.getBoundingClientRect());
        const behind = background(pixels);
        found.push([words, pixels.reduce((best, pixel) => Math.max(best, contrast(pixel, behind)), 1)]);
      }
      return found;
    },
  };
}
