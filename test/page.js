// This runs in the page before its own script, for large_text.py.
const one = selector => document.querySelector(selector);
const all = selector => [...document.querySelectorAll(selector)];
const rem = () => parseFloat(getComputedStyle(document.documentElement).fontSize);
const press = label => all("button").find(button => button.textContent == label).click();

const realFrame = requestAnimationFrame.bind(window);
const redraw = () => new Promise(realFrame);

async function until(isDone) {
  for (let tries = 0; !isDone(); tries++) {
    if (tries == 2000) throw Error(`never true: ${isDone}`);
    await redraw();
  }
}

// The page gets a frame only when it's given one, so it sails the same on a slow machine.
let waiting = [], now = 0;
window.requestAnimationFrame = callback => waiting.push(callback);

async function runFrames(count) {
  for (let frame = 0; frame < count; frame++) {
    now += 50;
    for (const callback of waiting.splice(0)) callback(now);
    await scheduler.yield();
  }
}

// A control's box, or the box of the words in anything else, which may spill out of it.
function boxOf(element) {
  if (element.matches("button, input, .glass, .toast")) return element.getBoundingClientRect();
  const range = document.createRange();
  range.selectNodeContents(element);
  return range.getBoundingClientRect();
}

const nameOf = element => element.ariaLabel || element.textContent || element.type;

// What can't be seen whole, or is covered, even when it's scrolled to as a person could scroll.
function outOfReach(selector) {
  return all(selector).filter(element => {
    const scroller = element.closest("dialog") ?? document.documentElement;
    if (!/hidden|clip/.test(getComputedStyle(scroller).overflowY)) {
      scroller.scrollTop += (boxOf(element).top + boxOf(element).bottom - innerHeight) / 2;
    }

    const box = boxOf(element), frame = element.closest(".glass, dialog, main").getBoundingClientRect();
    const isWhole = box.width > 0
      && box.left >= Math.max(frame.left, 0)
      && box.right <= Math.min(frame.right, document.documentElement.clientWidth)
      && box.top >= Math.max(frame.top, 0)
      && box.bottom <= Math.min(frame.bottom, innerHeight);
    const top = document.elementFromPoint(box.x + box.width / 2, box.y + box.height / 2);
    const isClear = element.contains(top) || getComputedStyle(element).pointerEvents == "none";
    return !(isWhole && isClear);
  }).map(element => `${nameOf(element)} is out of reach`);
}
