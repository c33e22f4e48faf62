// This runs in the page before its own script, for the scripts beside it.
const one = selector => document.querySelector(selector);
const all = selector => [...document.querySelectorAll(selector)];
const rem = () => parseFloat(getComputedStyle(document.documentElement).fontSize);
const press = label => all("button").find(button => button.textContent == label).click();

const realFrame = requestAnimationFrame.bind(window);
const redraw = () => new Promise(realFrame);

async function until(isDone) {
  for (let tries = 0; !isDone(); tries++) {
    if (tries == 2000) throw Error(`never true: ${isDone}`);
    await redraw();
  }
}

// The page gets a frame only when it's given one, so it sails the same on a slow machine.
let waiting = [], now = 0;
window.requestAnimationFrame = callback => waiting.push(callback);

async function runFrames(count) {
  for (let frame = 0; frame < count; frame++) {
    now += 50;
    for (const callback of waiting.splice(0)) callback(now);
    await scheduler.yield();
  }
}

// A control's box, or the box of the words in anything else, which may spill out of it.
function boxOf(element) {
  if (element.matches("button, input, .glass, .toast")) return element.getBoundingClientRect();
  const range = document.createRange();
  range.selectNodeContents(element);
  return range.getBoundingClientRect();
}

const nameOf = element => element.ariaLabel || element.textContent || element.type;

// What can't be seen whole, or is covered, even when it's scrolled to as a person could scroll.
function outOfReach(selector) {
  return all(selector).filter(element => {
    const scroller = element.closest("dialog") ?? document.documentElement;
    if (!/hidden|clip/.test(getComputedStyle(scroller).overflowY)) {
      scroller.scrollTop += (boxOf(element).top + boxOf(element).bottom - innerHeight) / 2;
    }

    const box = boxOf(element), frame = element.closest(".glass, dialog, main").getBoundingClientRect();
    const isWhole = box.width > 0
      && box.left >= Math.max(frame.left, 0)
      && box.right <= Math.min(frame.right, document.documentElement.clientWidth)
      && box.top >= Math.max(frame.top, 0)
      && box.bottom <= Math.min(frame.bottom, innerHeight);
    const top = document.elementFromPoint(box.x + box.width / 2, box.y + box.height / 2);
    const isClear = element.contains(top) || getComputedStyle(element).pointerEvents == "none";
    return !(isWhole && isClear);
  }).map(element => `${nameOf(element)} is out of reach`);
}

// Steers by the errand at the fastest tempos.
async function sailUntil(isDone) {
  const slide = (label, value) => {
    const slider = one(`[aria-label="${label}"]`);
    slider.value = value;
    slider.dispatchEvent(new Event("input", { bubbles: true }));
  };

  for (const part of ["Sail", "Rudder"]) slide(`${part} tempo`, 150);
  for (let second = 0; !isDone(); second++) {
    if (second == 70) throw Error("the voyage took too long");
    const errand = one(".errand").textContent;
    slide("Rudder aim", errand.includes("ahead") ? 0 : errand.includes("port") ? -25 : 25);
    await runFrames(20);
  }
}

// No wait of several seconds ever ends, so a notice stays up to be measured.
const realTimeout = setTimeout.bind(window);
window.setTimeout = (callback, delay) => delay > 2000 ? 0 : realTimeout(callback, delay);

// So slow a best makes for long gaps.
localStorage.setItem("best-voyage", JSON.stringify({
  splits: [5900, 5910, 5920, 5930],
  marks: Array(2 * 5930 + 1).fill([0, 0, 0, 0, 0, 0]),
}));

// These last until the page next changes them.
function showLongestWords() {
  const show = (selector, text) => all(selector).forEach(element => element.lastChild.data = text);
  show("figcaption", "0.0 knots astern");
  show(".slider + .slider .reading", "175° starboard");
  show(".ledger div:nth-child(-n + 2) dd", "−1000");
  show(".errand strong", "Fetch the rubber duck");
  show(".errand", ", 20 m to starboard.");
}

function overlaps(selector) {
  const elements = all(selector), boxes = elements.map(boxOf);
  return boxes.flatMap((a, i) => boxes.slice(0, i).flatMap((b, j) => {
    const isApart = a.left >= b.right || b.left >= a.right || a.top >= b.bottom || b.top >= a.bottom;
    return isApart ? [] : [`${nameOf(elements[i])} overlaps ${nameOf(elements[j])}`];
  }));
}

const scrollsSideways = selector => all(selector)
  .filter(element => element.scrollWidth > element.clientWidth)
  .map(element => `${element.className || element.tagName} scrolls sideways`);

// At 16 pixels the smallest words are the best's, at 0.56 of the default font.
const tooSmall = selector => all(selector)
  .filter(element => parseFloat(getComputedStyle(element).fontSize) < 0.559 * rem())
  .map(element => `${nameOf(element)} is too small`);

function bayFaults() {
  const parts = "input, .glass:is(button), .panel :is(h2, label, dt, dd), .slider span, figcaption, .clock span, .errand";
  const faults = [...outOfReach(parts), ...tooSmall(parts), ...scrollsSideways("html")];
  if (innerWidth >= 360) faults.push(...overlaps(".ledger dd"));

  // A finger can't scroll from the bay, so the bay must never fill a window that has to scroll.
  const scrollable = document.documentElement.scrollHeight - innerHeight;
  if (scrollable > 0 && rem() <= 16) faults.push("it scrolls");
  if (scrollable > 0 && one("#bay").clientHeight > innerHeight - 48) faults.push("the bay fills it");
  for (let top = 0; top <= scrollable; top += 20) {
    scrollTo(0, top);
    faults.push(...overlaps(".toast, .errand, .glass"));
  }

  return [...new Set(faults)];
}

function dialogFaults() {
  const parts = "dialog:last-of-type :is(h2, dt, dd, th, td, button)";
  return [
    ...outOfReach(parts),
    ...tooSmall(parts),
    ...overlaps(parts),
    ...scrollsSideways("dialog, .splits, .splits *:has(table)"),
  ];
}
