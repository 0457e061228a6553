#!/usr/bin/env node
// Reads the page's pixels in high-contrast mode, which a Stet page test can't turn on.
import { withTab } from "./support/chromium.mjs";

// Highway 54, with each wall's oldest coat first.
const walls = [
  ["HALF MOON ANTIQUES", "SKYLINE MOTEL", "SAGE MARKET"],
  ["RED HAWK MALTS", "RODEO TAVERN", "SKYVIEW ROCKS"],
  ["MIRAGE LODGE", "WILD ROSE COURT", "VEGA CURIOS"],
  ["OASIS DINER", "MIRAGE GARAGE", "WAYSIDE LOUNGE", "RED ROCK GIFTS"],
  ["MIRAGE GARAGE", "SKYVIEW PIES", "SUNRISE GROCERY", "RAINBOW ROCKS"],
  ["JUNIPER ROCKS", "RAINBOW PIES", "YUCCA TIRES", "RED MESA DONUTS"],
  ["STAR MARKET", "OASIS DINER"],
  ["SAGE BAKERY", "MIRAGE GARAGE", "SKYLINE SERVICE", "BIG ROCK DONUTS"],
  ["WAYSIDE LOUNGE", "RAINBOW PIES", "SUNRISE GROCERY", "SUNSET LODGE"],
  ["RAINBOW SERVICE", "RED MESA GIFTS", "ROYAL TIRES"],
];
const signs = walls.flatMap((names, lot) => names.map((name, depth) => ({ lot, depth, name })));
const everything = { readings: signs, dates: [{ index: 1, year: 1939 }] };
const justTheMotel = { readings: signs.filter(sign => sign.name === "MIRAGE LODGE"), dates: [] };

function luminance(color) {
  const [red, green, blue] = color.map(it => it <= 10 ? it / 3294 : ((it / 255 + 0.055) / 1.055) ** 2.4);
  return 0.2126 * red + 0.7152 * green + 0.0722 * blue + 0.05;
}

// WCAG asks for a contrast of 3 to 1 between the parts of a drawing.
const contrasts = (a, b) => Math.max(luminance(a) / luminance(b), luminance(b) / luminance(a)) >= 3;
const isDarkGreen = ([red, green, blue]) => green > 2 * red && green > blue && green < 128;
const isRed = ([red, green, blue]) => red > 2 * green && red > 2 * blue;

const middle = box => [box.x + box.width / 2, box.y + box.height / 2];
const steps = (from, to) => Array.from({ length: Math.floor(2 * (to - from)) }, (_, i) => from + i / 2 + 0.25);
const points = box => steps(box.left, box.right).flatMap(x => steps(box.top, box.bottom).map(y => [x, y]));
const where = (items, test) => items.flatMap((item, i) => test(item) ? [i] : []);

function hasInk(colorAt, box) {
  let darkest, lightest;
  return steps(box.left, box.right).some(x => steps(box.top, box.bottom).some(y => {
    const color = colorAt(x, y);
    if (!darkest || luminance(color) < luminance(darkest)) darkest = color;
    if (!lightest || luminance(color) > luminance(lightest)) lightest = color;
    return contrasts(darkest, lightest);
  }));
}

let scene = "";

function expect(what, seen, right = true) {
  if (JSON.stringify(seen) === JSON.stringify(right)) return;
  console.error(`failed, ${scene}: ${what}: ${JSON.stringify(seen)}, and not ${JSON.stringify(right)}`);
  process.exitCode = 1;
}

async function resume(tab, { theme, width, height }, notes) {
  scene = `${theme} at ${width} by ${height}`;
  await tab.open({
    width,
    height,
    media: { "forced-colors": "active", "prefers-color-scheme": theme, "prefers-reduced-motion": "reduce" },
    storage: { glovebox: JSON.stringify({ route: 54, notebooks: [[54, notes]] }) },
  });
}

// Takes a picture without these elements, to see what's behind them.
async function photographWithout(tab, selector) {
  const set = (selector, value) => document.querySelectorAll(selector).forEach(it => { it.style.visibility = value });
  await tab.run(set, selector, "hidden");
  const colorAt = await tab.photograph();
  await tab.run(set, selector, "");
  return colorAt;
}

async function checkChart(tab, device) {
  await resume(tab, device, everything);
  await tab.click("Chart");
  const bars = await tab.boxes(".bar");
  const [plain, paper] = [await photographWithout(tab, ".pin"), await photographWithout(tab, ".bar, .pin")];

  // These look just above a bar's emblem.
  const hasEdge = (bar, x) => steps(x - 1, x + 1).some(at => contrasts(plain(at, bar.y + 2), paper(at, bar.y + 2)));
  expect("bars with both ends", bars.filter(bar => hasEdge(bar, bar.left) && hasEdge(bar, bar.right)).length, 34);
  const green = where(bars, bar => isDarkGreen(plain(middle(bar)[0], bar.y + 2)));
  expect("dark green bars", green.map(i => `${signs[i].name} ${signs[i].lot + 1}`), [
    "SKYVIEW ROCKS 2", "MIRAGE LODGE 3", "RAINBOW PIES 6", "STAR MARKET 7", "RAINBOW PIES 9", "ROYAL TIRES 10",
  ]);
  const words = await tab.run(() => document.querySelector(".entry").textContent);
  expect("the words give those colors", words.includes("family's are dark green, and a red pin"));

  await tab.click("Rainbow Pies, mile 9, 1946–1951, the family's");
  const colorAt = await tab.photograph();
  const [rows, [pin]] = [await tab.boxes(".years"), await tab.boxes(".pin")];
  const crossed = where(rows, row => isRed(colorAt(middle(pin)[0], row.y + 4)));
  expect("miles with the red pin", crossed.map(lot => lot + 1), [5, 6, 7]);

  // How often the line over a bar goes from dark to light or back, and whether it's there at all.
  function frameOf(bar) {
    const line = steps(bar.left + 3, bar.right - 3).map(x => colorAt(x, bar.y - 1));
    const breaks = line.filter((color, i) => i > 0 && contrasts(color, line[i - 1])).length;
    return breaks >= 4 ? "dashed" : line.every(color => luminance(color) < 0.1) ? "solid" : "none";
  }
  expect("the chosen bar's frame", frameOf((await tab.boxes(".bar:has(:checked)"))[0]), "solid");
  expect("the frame at mile 6", frameOf((await tab.boxes(".bar:has([aria-label^='Rainbow Pies, mile 6'])"))[0]), "dashed");
}

async function checkBandAndMap(tab, device) {
  await resume(tab, device, justTheMotel);
  await tab.click("Mile 3");
  const [colorAt, behind] = [await tab.photograph(), await photographWithout(tab, ".band i, .route i")];
  const isMarked = point => contrasts(colorAt(...point), behind(...point));

  const marked = where(await tab.boxes(".band i"), year => isMarked(middle(year)));
  expect("marked years", marked.map(i => 1930 + i), Array.from({ length: 17 }, (_, i) => 1952 + i));

  const dots = await tab.boxes(".route i");
  expect("miles with a number", (await tab.boxes(".route b")).filter(box => hasInk(colorAt, box)).length, 10);
  expect("dots", dots.filter(dot => points(dot).some(isMarked)).length, 34);
  expect("filled dots", where(dots, dot => isMarked(middle(dot))).map(i => signs[i].name), ["MIRAGE LODGE"]);
}

// Runs in the page, and lists the words and icons outside the picture that are in sight. Those of a
// disabled control are meant to be faint.
function findWordsAndIcons() {
  const found = [];
  for (const element of document.querySelectorAll(":is(.dashboard, .route, .notebook) :not(svg *)")) {
    if (element.closest(":disabled")) continue;
    const panel = element.closest(".dashboard, .route, .leaf, .notebook");
    const add = (name, box) => {
      const isInPanel = y => panel.contains(document.elementFromPoint(box.x + box.width / 2, y));
      if (box?.width > 1 && isInPanel(box.top + 1) && isInPanel(box.bottom - 1)) found.push({ name, box: box.toJSON() });
    };

    if (element.matches("svg[viewBox='0 0 24 24']")) add("icon", element.getBoundingClientRect());
    for (const node of element.childNodes) {
      if (!(node instanceof Text) || !node.data.trim()) continue;
      const range = new Range();
      range.selectNode(node);
      add(node.data, range.getClientRects()[0]);
    }
  }

  return found;
}

// Forced colors take away backgrounds, which are all that an empty element may have.
const marks = ":is(.dashboard, .route, .notebook) :is(i, :empty):not(input, svg *, .gap, .years, [role=listbox])";

// Each word, icon and mark on a screen stands out from what's behind it.
async function checkScreen(tab, screen) {
  const [colorAt, behind] = [await tab.photograph(), await photographWithout(tab, marks)];
  const found = await tab.run(findWordsAndIcons);
  expect(`${screen} has words`, found.length > 20);
  expect(`words and icons lost from ${screen}`, found.filter(it => !hasInk(colorAt, it.box)).map(it => it.name), []);

  const boxes = (await tab.boxes(marks)).filter(box => box.width > 0 && box.height > 0);
  const lost = boxes.filter(box => !points(box).some(point => contrasts(colorAt(...point), behind(...point))));
  expect(`marks lost from ${screen}`, lost.length, 0);
}

async function checkEveryScreen(tab, device) {
  await resume(tab, device, { ...everything, readings: signs.slice(1) });
  for (const label of [
    "Family", "Relight the strip", "Roofs", "Back to today", "Mile 1", "Stop and look", "Oldest coat", "Directory",
    "SAGE MARKET", "Shoebox", "Clip to the chart: No. 1", "Rainbow Pies, mile 9, 1946–1951, the family's",
  ]) {
    await tab.click(label);
    if (label.startsWith("Clip")) await tab.type("Year of the photograph", "1950");
    await checkScreen(tab, `the screen after "${label}"`);
  }
}

await withTab(async tab => {
  for (const theme of ["light", "dark"]) {
    // The narrow window is tall enough for the whole page, so nothing scrolls.
    for (const [width, height] of [[1280, 800], [360, 1400]]) {
      await checkChart(tab, { theme, width, height });
      await checkBandAndMap(tab, { theme, width, height });
    }

    await checkEveryScreen(tab, { theme, width: 1280, height: 800 });
  }
});
