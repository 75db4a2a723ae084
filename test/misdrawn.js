// Returns a line for each way in which the screen could make a number of up to 20 digits read as another.
// It goes by where the browser has put each character, so it doesn't depend on the page's markup.
async () => {
  for (const _ of [1, 2]) await new Promise(requestAnimationFrame);
  const faults = [], style = getComputedStyle, page = document.documentElement;
  const isWithin = (box, outer) => box.left >= outer.left - 1 && box.right <= outer.right + 1;
  const overflows = element => element.scrollWidth > element.clientWidth + 1;
  if (overflows(page)) faults.push("the page scrolls sideways");

  // Each block's characters, with the text node and the place of each.
  const blocks = new Map(), walker = document.createTreeWalker(document.querySelector("main"), NodeFilter.SHOW_TEXT);
  for (let node; (node = walker.nextNode()); ) {
    let block = node.parentElement;
    if (!block.checkVisibility() || block.closest(".sr-only, option")) continue;
    while (style(block).display == "inline") block = block.parentElement;
    if (!blocks.has(block)) blocks.set(block, []);
    node.data.split("").forEach((letter, at) => blocks.get(block).push({ letter, node, at }));
  }

  for (const [block, letters] of blocks) {
    for (const { 0: number, 1: digits, index } of letters.map(it => it.letter).join("").matchAll(/(?:[−+] ?\(?)?(\d+)/g)) {
      if (digits.length > 20) continue;
      const first = letters[index], last = letters[index + number.length - 1], range = new Range();
      range.setStart(first.node, first.at);
      range.setEnd(last.node, last.at + 1);
      const box = range.getBoundingClientRect();
      if ([...range.getClientRects()].some(part => part.height < box.height - 2)) faults.push(`${number} is split`);

      // It may be out of sight only in a table that scrolls, or if an ellipsis takes the place of all of it.
      for (let outer = block; outer; outer = outer.parentElement) {
        if (style(outer).overflowX == "auto" && outer.querySelector(":scope > table")) break;
        if (style(outer).textOverflow == "ellipsis" && outer != block) break;
        const isFrame = outer == page || outer.matches("td, .card") || style(outer).overflowX != "visible";
        if (isFrame && !isWithin(box, outer.getBoundingClientRect())) faults.push(`${number} is cut off or spills`);
      }
    }
  }

  for (const input of document.querySelectorAll("table input")) {
    if (overflows(input) && !/\d{21}/.test(input.value)) faults.push(`${input.value} doesn't fit its box`);
  }

  for (const table of document.querySelectorAll("main table:has(th[scope=row]):not(:has(a, button))")) {
    const frame = table.parentElement, words = style(frame, "::after");
    const saysMore = words.content.includes("Scroll") && parseFloat(words.height) > 0;
    if (!isWithin(frame.getBoundingClientRect(), page.getBoundingClientRect())) faults.push(`${table.ariaLabel} is off the screen`);
    if (frame.scrollWidth == frame.clientWidth ? saysMore : overflows(frame) && !saysMore) {
      faults.push(`${table.ariaLabel} is wrong about whether there's more to see`);
    }
  }

  return [...new Set(faults)];
}
