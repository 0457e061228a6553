#!/usr/bin/env node
// Reads the page's pixels in high-contrast mode, which a Stet page test can't turn on.
import { withTab } from "./support/chromium.mjs";

// Highway 54, with each wall's oldest coat first.
const walls = [
  ["HALF MOON ANTIQUES", "SKYLINE MOTEL", "SAGE MARKET"],
  ["RED HAWK MALTS", "RODEO TAVERN", "SKYVIEW ROCKS"],
  ["MIRAGE LODGE", "WILD ROSE COURT", "VEGA CURIOS"],
  ["OASIS DINER", "MIRAGE GARAGE", "WAYSIDE LOUNGE", "RED ROCK GIFTS"],
  ["MIRAGE GARAGE", "SKYVIEW PIES", "SUNRISE GROCERY", "RAINBOW ROCKS"],
  ["JUNIPER ROCKS", "RAINBOW PIES", "YUCCA TIRES", "RED MESA DONUTS"],
  ["STAR MARKET", "OASIS DINER"],
  ["SAGE BAKERY", "MIRAGE GARAGE", "SKYLINE SERVICE", "BIG ROCK DONUTS"],
  ["WAYSIDE LOUNGE", "RAINBOW PIES", "SUNRISE GROCERY", "SUNSET LODGE"],
  ["RAINBOW SERVICE", "RED MESA GIFTS", "ROYAL TIRES"],
];
const signs = walls.flatMap((names, lot) => names.map((name, depth) => ({ lot, depth, name })));
const everything = { readings: signs, dates: [{ index: 1, year: 1939 }] };
const justTheMotel = { readings: signs.filter(sign => sign.name === "MIRAGE LODGE"), dates: [] };

function luminance(color) {
  const [red, green, blue] = color.map(it => it <= 10 ? it / 3294 : ((it / 255 + 0.055) / 1.055) ** 2.4);
  return 0.2126 * red + 0.7152 * green + 0.0722 * blue + 0.05;
}

// WCAG asks for a contrast of 3 to 1 between the parts of a drawing.
const contrasts = (a, b) => Math.max(luminance(a) / luminance(b), luminance(b) / luminance(a)) >= 3;
const isDarkGreen = ([red, green, blue]) => green > 2 * red && green > blue && green < 128;
const isRed = ([red, green, blue]) => red > 2 * green && red > 2 * blue;

const middle = box => [box.x + box.width / 2, box.y + box.height / 2];
const steps = (from, to) => Array.from({ length: Math.floor(2 * (to - from)) }, (_, i) => from + i / 2 + 0.25);
const points = box => steps(box.left, box.right).flatMap(x => steps(box.top, box.bottom).map(y => [x, y]));
const where = (items, test) => items.flatMap((item, i) => test(item) ? [i] : []);

function hasInk(colorAt, box) {
  const colors = points(box).map(point => colorAt(...point)).sort((a, b) => luminance(a) - luminance(b));
  return contrasts(colors[0], colors.at(-1));
}

let scene = "";

function expect(what, seen, right = true) {
  if (JSON.stringify(seen) === JSON.stringify(right)) return;
  console.error(`failed, ${scene}: ${what}: ${JSON.stringify(seen)}, and not ${JSON.stringify(right)}`);
  process.exitCode = 1;
}

async function resume(tab, { theme, width, height }, notes) {
  scene = `${theme} at ${width} by ${height}`;
  await tab.open({
    width,
    height,
    media: { "forced-colors": "active", "prefers-color-scheme": theme, "prefers-reduced-motion": "reduce" },
    storage: { glovebox: JSON.stringify({ route: 54, notebooks: [[54, notes]] }) },
  });
}

// Takes a picture without these elements, to see what's behind them.
async function photographWithout(tab, selector) {
  const set = (selector, value) => document.querySelectorAll(selector).forEach(it => { it.style.visibility = value });
  await tab.run(set, selector, "hidden");
  const colorAt = await tab.photograph();
  await tab.run(set, selector, "");
  return colorAt;
}

async function checkChart(tab, device) {
  await resume(tab, device, everything);
  await tab.click("Chart");
  const bars = await tab.boxes(".bar");
  const [plain, paper] = [await photographWithout(tab, ".mark"), await photographWithout(tab, ".bar, .mark")];

  // These look just above a bar's emblem.
  const hasEdge = (bar, x) => steps(x - 1, x + 1).some(at => contrasts(plain(at, bar.y + 2), paper(at, bar.y + 2)));
  expect("bars with both ends", bars.filter(bar => hasEdge(bar, bar.left) && hasEdge(bar, bar.right)).length, 34);
  const green = where(bars, bar => isDarkGreen(plain(middle(bar)[0], bar.y + 2)));
  expect("dark green bars", green.map(i => `${signs[i].name} ${signs[i].lot + 1}`), [
    "SKYVIEW ROCKS 2", "MIRAGE LODGE 3", "RAINBOW PIES 6", "STAR MARKET 7", "RAINBOW PIES 9", "ROYAL TIRES 10",
  ]);
  const words = await tab.run(() => document.querySelector(".entry").textContent);
  expect("the words give those colors", words.includes("family's are dark green, and a red pin"));

  await tab.click("Rainbow Pies, mile 9, 1946–1951, the family's");
  const colorAt = await tab.photograph();
  const [rows, [pin]] = [await tab.boxes(".years"), await tab.boxes(".mark")];
  const crossed = where(rows, row => isRed(colorAt(middle(pin)[0], row.y + 4)));
  expect("miles with the red pin", crossed.map(lot => lot + 1), [5, 6, 7]);

  // How often the line over a bar goes from dark to light or back, and whether it's there at all.
  function frameOf(bar) {
    const line = steps(bar.left + 3, bar.right - 3).map(x => colorAt(x, bar.y - 1));
    const breaks = line.filter((color, i) => i > 0 && contrasts(color, line[i - 1])).length;
    return breaks >= 4 ? "dashed" : line.every(color => luminance(color) < 0.1) ? "solid" : "none";
  }
  expect("the chosen bar's frame", frameOf((await tab.boxes(".bar:has(:checked)"))[0]), "solid");
  expect("the frame at mile 6", frameOf((await tab.boxes(".bar:has([aria-label^='Rainbow Pies, mile 6'])"))[0]), "dashed");
}

async function checkBandAndMap(tab, device) {
  await resume(tab, device, justTheMotel);
  await tab.click("Mile 3");
  const [colorAt, behind] = [await tab.photograph(), await photographWithout(tab, ".band i, .route i")];
  const isMarked = point => contrasts(colorAt(...point), behind(...point));

  const marked = where(await tab.boxes(".band i"), year => isMarked(middle(year)));
  expect("marked years", marked.map(i => 1930 + i), Array.from({ length: 17 }, (_, i) => 1952 + i));

  const dots = await tab.boxes(".route i");
  expect("miles with a number", (await tab.boxes(".route b")).filter(box => hasInk(colorAt, box)).length, 10);
  expect("dots", dots.filter(dot => points(dot).some(isMarked)).length, 34);
  expect("filled dots", where(dots, dot => isMarked(middle(dot))).map(i => signs[i].name), ["MIRAGE LODGE"]);
}

await withTab(async tab => {
  for (const theme of ["light", "dark"]) {
    // The narrow window is tall enough for the whole page, so nothing scrolls.
    for (const [width, height] of [[1280, 800], [360, 1400]]) {
      await checkChart(tab, { theme, width, height });
      await checkBandAndMap(tab, { theme, width, height });
    }
  }
});
