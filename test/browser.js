// browser.sh runs this in Chromium, beside the ocean example's plan and its film, which has 480
// frames at 2 a second, and those of its other exhibits. The verdict is left as the page's text.
const [width, height] = [1920, 1080];
const unitMeters = { "µm": 1e-6, um: 1e-6, mm: 1e-3, cm: 1e-2, m: 1, km: 1e3, nm: 1e-9 };

function expect(condition, problem) {
  if (!condition) throw new Error(problem);
}

function read(path) {
  const request = new XMLHttpRequest();
  request.open("GET", path, false);
  request.send();
  return request.responseText;
}

function loaded(element) {
  return new Promise((resolve, reject) => {
    element.onload = resolve;
    element.onerror = () => reject(new Error(`couldn't load ${element.src.slice(0, 200)}`));
  });
}

function meters(size) {
  const [amount, unit] = size.replaceAll(",", "").split(" ");
  return amount * unitMeters[unit];
}

async function pixelsOf(svg) {
  const image = new Image(), source = new XMLSerializer().serializeToString(svg);
  image.src = "data:image/svg+xml," + encodeURIComponent(source);
  await loaded(image);
  const pen = new OffscreenCanvas(width, height).getContext("2d", { willReadFrequently: true });
  pen.drawImage(image, 0, 0);
  return pen.getImageData(0, 0, width, height).data;
}

async function pixelsWithout(element) {
  element.style.display = "none";
  const pixels = await pixelsOf(element.ownerSVGElement);
  element.style.display = "";
  return pixels;
}

// What can be seen of an element is the pixels that plainly change when it's taken away.
async function inkOf(element, pixels, leastChange = 90) {
  const without = await pixelsWithout(element);
  const ink = { spots: new Set(), left: width, top: height, right: 0, bottom: 0 };
  const change = at => Math.abs(pixels[at] - without[at]);
  for (let spot = 0; spot < width * height; spot++) {
    if (change(4 * spot) + change(4 * spot + 1) + change(4 * spot + 2) < leastChange) continue;
    const [x, y] = [spot % width, Math.floor(spot / width)];
    ink.spots.add(spot);
    [ink.left, ink.right] = [Math.min(ink.left, x), Math.max(ink.right, x + 1)];
    [ink.top, ink.bottom] = [Math.min(ink.top, y), Math.max(ink.bottom, y + 1)];
  }
  return ink;
}

function rulerPixelsPerMeter(svg) {
  const ticks = [...svg.querySelectorAll(".tick")];
  const x = tick => tick.getAttribute("x") * tick.getScreenCTM().a;
  return (x(ticks.at(-1)) - x(ticks[0])) / meters(ticks.at(-1).textContent);
}

// Chromium reads the curator's own path, so this doesn't rest on the program's reading of it.
async function checkObject(object, svg, pixels) {
  const path = document.createElementNS(svg.namespaceURI, "path");
  path.setAttribute("d", object.outline);
  const box = svg.appendChild(path).getBBox();
  path.remove();

  const sides = { wide: box.width, tall: box.height, high: box.height, deep: box.height };
  const measured = sides[object.size.split(" ")[2]] ?? Math.max(box.width, box.height);
  const scale = meters(object.size) * rulerPixelsPerMeter(svg) / measured;

  const title = [...svg.querySelectorAll("title")].find(each => each.textContent === object.name);
  expect(title, `${object.name} isn't drawn`);
  const ink = await inkOf(title.parentNode, pixels);

  // The line around an object adds up to 2.4 pixels, and each edge is rounded to a whole one.
  const extraWidth = ink.right - ink.left - box.width * scale;
  const extraHeight = ink.bottom - ink.top - box.height * scale;
  for (const extra of [extraWidth, extraHeight]) {
    expect(-2 < extra && extra < 4.4, `${object.name} is off by ${extra} pixels`);
  }

  // The line around a small object is too faint to follow.
  if (Math.max(box.width, box.height) * scale < 120) return;
  for (let step = 0; step < 200; step++) {
    const point = path.getPointAtLength(path.getTotalLength() * step / 200);
    const x = Math.floor((ink.left + ink.right) / 2 + (point.x - box.x - box.width / 2) * scale);
    const y = Math.floor((ink.top + ink.bottom) / 2 + (point.y - box.y - box.height / 2) * scale);
    const isInked = [0, -1, 1, -width, width].some(near => ink.spots.has(y * width + x + near));
    expect(isInked, `${object.name} has no line at ${x}, ${y}`);
  }
}

// Puts the last frame of a row of a plan on the page.
function showLastFrame(folder, row) {
  const source = read(`${folder}/frame-${row.split("-").at(-1).padStart(6, "0")}.svg`);
  const svg = new DOMParser().parseFromString(source, "image/svg+xml").documentElement;
  expect(!svg.querySelector("parsererror"), `the frame of ${row} isn't well formed`);
  document.body.replaceChildren(svg);
  return svg;
}

// Looks at the last frame of each object's caption.
async function checkFrames() {
  const { objects } = JSON.parse(read("ocean.json"));
  const rows = read("plan.txt").split("\n").slice(1, 1 + objects.length);
  let neighbor;
  for (const row of rows) {
    const object = objects.find(each => row.startsWith(each.name + "  "));
    const svg = showLastFrame("film", row);
    const pixels = await pixelsOf(svg);
    await checkObject(object, svg, pixels);
    if (neighbor) await checkObject(neighbor, svg, pixels);
    neighbor = object;

    for (const part of [".name", ".caption > text + text", ".tick", ".ruler path"]) {
      const ink = await inkOf(svg.querySelector(part), pixels);
      expect(ink.spots.size > 100, `"${part}" can't be seen in the frame of ${object.name}`);
    }
  }
}

// Looks at the last frame of each comparison.
async function checkCopies() {
  const { objects } = JSON.parse(read("ocean.json"));
  const lines = read("plan.txt").split("Comparisons:\n")[1].trim().split("\n");
  expect(lines.some(line => line.includes("copies drawn")), "the example draws no copies");
  for (const line of lines) {
    const [name, frames, outcome] = line.split(/, |: /);
    const svg = showLastFrame("film", frames);
    const copies = svg.querySelector(".copies");
    expect(Boolean(copies) === (outcome === "copies drawn"), `the frame doesn't match "${line}"`);
    if (!copies) continue;

    const object = objects.find(each => each.name === name);
    const pixels = await pixelsOf(svg);
    const title = [...svg.querySelectorAll("title")].find(each => each.textContent === name);
    const box = await inkOf(title.parentNode, pixels);

    // The object's fill dims the copies, and the tip of a small one is fainter still.
    const row = await inkOf(copies, pixels, 10);
    const offsets = /tall|deep/.test(object.size)
      ? [row.top - box.top, (row.left + row.right - box.left - box.right) / 2]
      : [row.left - box.left, row.right - box.right];
    for (const offset of [...offsets, row.bottom - box.bottom]) {
      expect(Math.abs(offset) <= 3, `the row of "${line}" is off by ${offset} pixels`);
    }
  }
}

// Taking the element away has to change some pixel's red, green or blue by 50 in 255.
async function expectVisible(element, name) {
  const pixels = await pixelsOf(element.ownerSVGElement), without = await pixelsWithout(element);
  let most = 0;
  for (let at = 0; at < pixels.length; at++) {
    most = Math.max(most, Math.abs(pixels[at] - without[at]));
  }
  expect(most >= 50, `${name} changes no pixel by more than ${most}`);
}

// Looks at the last frame of each caption, in a film that has no neighbor that's too small to see.
async function checkNeighbors(folder) {
  const plan = read(`${folder}.txt`);
  expect(!plan.includes("too small to see"), `the plan in ${folder}.txt tells of a neighbor`);
  const rows = plan.split("\nRunning time")[0].split("\n").slice(1);
  for (let at = 1; at < rows.length; at++) {
    const name = rows[at - 1].split("  ")[0];
    const titles = [...showLastFrame(folder, rows[at]).querySelectorAll("title")];
    await expectVisible(titles.find(each => each.textContent === name).parentNode, name);
  }
}

async function checkSmallThings() {
  for (const folder of ["small-2", "small-7", "small-25", "worm"]) await checkNeighbors(folder);
  const frames = read("barge.txt").match(/(\d+-\d+), copies drawn: .* Cod/)[1];
  await expectVisible(showLastFrame("barge", frames).querySelector(".copies"), "the row of cod");
}

// Returns the visible characters from left to right, given where the middle of each one is.
function leftToRight(text, middleOf) {
  return text.split("")
    .map((character, at) => ({ character, at }))
    .filter(each => /[^\s\p{Cf}]/u.test(each.character))
    .sort((a, b) => middleOf(a.at) - middleOf(b.at))
    .map(each => each.character).join("");
}

// A web page is the model. It gives `line` the direction of the `whole` that it's part of.
function asOnAPage(line, whole = line) {
  const paragraph = document.body.appendChild(document.createElement("div"));
  Object.assign(paragraph, { dir: "auto", textContent: whole });
  Object.assign(paragraph, { dir: getComputedStyle(paragraph).direction, textContent: line });
  paragraph.style.whiteSpace = "nowrap";
  const range = new Range();
  return leftToRight(line, at => {
    range.setStart(paragraph.firstChild, at);
    range.setEnd(paragraph.firstChild, at + 1);
    const box = range.getBoundingClientRect();
    return box.x + box.width / 2;
  });
}

function asDrawn(element) {
  return leftToRight(element.textContent, at => {
    const box = element.getExtentOfChar(at);
    return box.x + box.width / 2;
  });
}

function expectOrder(element, expected) {
  const drawn = asDrawn(element);
  expect(drawn === expected, `"${drawn}" is drawn in place of "${expected}"`);
}

// Each piece of the curator's writing reads in its own direction, and disturbs no other.
function checkLanguages() {
  const { title, objects } = JSON.parse(read("languages.json"));
  const rows = read("languages.txt").split("\n").slice(1);
  for (const [index, object] of objects.entries()) {
    const svg = showLastFrame("languages", rows[index]);
    const headline = svg.querySelector(".caption > text");
    expectOrder(headline, asOnAPage(object.name) + asOnAPage(object.size));
    const [name, size] = [...headline.children].map(span => span.getBBox());
    expect(name.x + name.width < size.x, "the size isn't clear of the name");

    for (const line of svg.querySelectorAll(".caption > text[font-size='24']")) {
      expectOrder(line, asOnAPage(line.textContent.replace(/\p{Cf}/gu, ""), object.caption));
    }

    expectOrder(svg.querySelector(":scope > text"), asOnAPage(title));
    const neighbor = objects[index - 1];
    if (neighbor) {
      const expected = `${asOnAPage(neighbor.name)},${asOnAPage(neighbor.size)}`;
      expectOrder(svg.querySelector(".neighbor text"), expected);
    }
  }
}

// All of the Hebrew in numbers.json has 123 456 789, with each kind of no-break space in turn.
function checkNumbers() {
  const plan = read("numbers.txt");
  const frames = plan.match(/\d+-\d+/g);
  const texts = frames.flatMap(range => {
    const lines = [...showLastFrame("numbers", range).querySelectorAll("text")];
    return lines.filter(line => /[א-ת]/.test(line.textContent)).map(asDrawn);
  });
  expect(texts.length === 19, `there are ${texts.length} lines of Hebrew`);
  for (const drawn of texts) expect(drawn.includes("123456789"), `a number is drawn as "${drawn}"`);
}

// The page gets a clock that only moves when this moves it.
async function checkPlayer() {
  const frame = document.createElement("iframe");
  frame.srcdoc = `<base href="film/"><script>
    var time = 5000, nextUpdate;
    performance.now = () => time;
    requestAnimationFrame = update => { nextUpdate = update; };
  </script>${read("film/play-frames.html")}`;
  document.body.replaceChildren(frame);
  await loaded(frame);

  const page = frame.contentWindow;
  const [picture, button, slider] =
    ["img", "button", "[type=range]"].map(selector => page.document.querySelector(selector));

  async function expectAfter(seconds, number) {
    const update = page.nextUpdate;
    page.nextUpdate = null;
    page.time += 1000 * seconds;
    update();
    if (!picture.complete) await loaded(picture);
    const shown = picture.getAttribute("src");
    expect(Number(shown.match(/\d+/)) === number, `the player shows ${shown}, not frame ${number}`);
    expect(picture.naturalWidth === width, `the player can't load ${shown}`);
  }

  await expectAfter(0.4, 1);
  await expectAfter(0.1, 2);
  await expectAfter(239.4, 480);
  await expectAfter(0.1, 1);
  await expectAfter(10, 21);

  button.click();
  await expectAfter(30, 21);
  button.click();
  await expectAfter(1, 23);

  slider.value = 300;
  slider.dispatchEvent(new Event("input"));
  await expectAfter(2, 304);
}

async function checkAll() {
  await checkFrames();
  await checkCopies();
  await checkSmallThings();
  checkLanguages();
  checkNumbers();
  await checkPlayer();
}

checkAll().then(
  () => { document.body.textContent = "All checks passed"; },
  error => { document.body.textContent = `Failed: ${error.message}`; },
);
