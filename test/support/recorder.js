// Runs before the page, and notes what reaches its canvases.
//
// recorded.frame.labels has each text in the latest frame, with the box around its ink, its
// color and its pill. With recorded.looksUnderPills, a pill says how many pixels of shell it hid.
// recorded.frame.outlines has each path that's stroked, apart from those in a shrimp.
// recorded.frame.pointers has the corners of each triangle that's filled.
// recorded.frame.pictures has each thing that's painted or stamped, as the list of its fills' colors.
// recorded.frame.stamped is how many of those were stamped.
// recorded.frame.shrimp has the center and the size of each shrimp, however it was drawn.
// recorded.frame.blue has the center and the side of each stamp that glows blue.
window.recorded = { canvases: [], frame: null };

{
  const pens = CanvasRenderingContext2D.prototype;
  const EYE = "#151029", BLUE = "hsl(178 ";
  const stampFills = [];  // Positions are shares of the sheet, so they serve for its smaller copies.
  let lastOrigin = null, path = null;

  const watch = (prototype, name, note) => {
    const method = prototype[name];
    prototype[name] = function (...args) {
      note(this, ...args);
      return method.apply(this, args);
    };
  };

  watch(HTMLCanvasElement.prototype, "getContext", canvas => recorded.canvases.push(canvas));

  watch(CanvasGradient.prototype, "addColorStop", (gradient, _, color) => {
    gradient.colors = (gradient.colors ?? "") + color;
  });

  // Only a shrimp's shell is this red. Its whiskers and its glow are dimmer.
  const shellPixels = (pen, { left, top, right, bottom }) => {
    const [x, y, radius] = [Math.floor(left), Math.floor(top), (bottom - top) / 2];
    const { data, width } = pen.getImageData(x, y, right - x + 1, bottom - y + 1);
    return data.filter((red, i) => {
      if (i % 4 != 0 || red <= 215) return false;
      const [atX, atY] = [x + i / 4 % width + 0.5, y + Math.floor(i / 4 / width) + 0.5];
      return Math.hypot(Math.max(left + radius - atX, 0, atX - right + radius), atY - top - radius) < radius;
    }).length;
  };

  watch(pens, "beginPath", () => path = { corners: [] });
  for (const step of ["moveTo", "lineTo"]) watch(pens, step, (_, x, y) => path.corners.push({ x, y }));
  watch(pens, "arc", (_, x, y, radius) => path.circle = { x, y, radius });
  watch(pens, "roundRect", (pen, left, top, width, height) => {
    path.pill = { left, top, right: left + width, bottom: top + height, color: pen.fillStyle };
    if (recorded.looksUnderPills) path.pill.hidden = shellPixels(pen, path.pill);
  });

  watch(pens, "stroke", pen => {
    if (pen.canvas.id != "sea" || !pen.getTransform().isIdentity) return;
    recorded.frame.outlines.push({ ...path, color: pen.strokeStyle });
  });

  watch(pens, "fill", pen => {
    const color = pen.fillStyle.colors ?? pen.fillStyle;
    const { a, b, e: x, f: y } = pen.getTransform();
    const size = Math.hypot(a, b) / 1.15;  // That's how much shrimp_art.stet enlarges its drawing.
    if (pen.canvas.id == "sea") {
      if (lastOrigin != `${x} ${y}`) recorded.frame.pictures.push([]);
      lastOrigin = `${x} ${y}`;
      recorded.frame.pictures.at(-1).push(color);
      if (path.corners.length == 3) recorded.frame.pointers.push(path.corners);
      if (color == EYE) recorded.frame.shrimp.push({ x, y, size });
    } else if (x > 0) {  // The water is drawn from its canvas's corner, and a stamp from its middle.
      const { width, height } = pen.canvas;
      stampFills.push({ x: x / width, y: y / height, size: size / width, color });
    }
  });

  const fillsWithin = (sheet, left, top, width, height) => stampFills
    .filter(({ x }) => left < x * sheet.width && x * sheet.width < left + width)
    .filter(({ y }) => top < y * sheet.height && y * sheet.height < top + height)
    .map(({ x, y, size, color }) => ({  // These become shares of the stamp.
      x: (x * sheet.width - left) / width,
      y: (y * sheet.height - top) / height,
      size: size * sheet.width / width,
      color,
    }));

  const stamps = {};
  watch(pens, "drawImage", (pen, sheet, ...box) => {
    if (pen.canvas.id != "sea") return;
    lastOrigin = null;
    if (box.length == 4) {  // A frame starts with the whole of the water.
      recorded.frame = { labels: [], outlines: [], pointers: [], pictures: [], shrimp: [], blue: [], stamped: 0 };
    } else {
      recorded.frame.stamped += 1;
      const fills = stamps[box.slice(0, 4)] ??= fillsWithin(sheet, ...box);
      recorded.frame.pictures.push(fills.map(fill => fill.color));
      const [left, top, side] = box.slice(4);
      if (fills[0].color.startsWith(BLUE)) recorded.frame.blue.push({ x: left + side / 2, y: top + side / 2, side });
      for (const eye of fills.filter(fill => fill.color == EYE)) {
        const { x, y } = pen.getTransform().transformPoint({ x: left + eye.x * side, y: top + eye.y * side });
        recorded.frame.shrimp.push({ x, y, size: eye.size * side });
      }
    }
  });

  watch(pens, "fillText", (pen, text, x, y, widest = Infinity) => {
    const ink = pen.measureText(text);
    const half = Math.min(ink.width, widest) / 2;
    const [top, bottom] = [y - ink.actualBoundingBoxAscent, y + ink.actualBoundingBoxDescent];
    const box = { left: x - half, right: x + half, top, bottom };
    recorded.frame.labels.push({ text, ...box, color: pen.fillStyle, pill: path.pill });
  });
}
