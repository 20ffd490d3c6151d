// The large lessons that measure.mjs opens. They're written by hand, in the format that
// `stet doc BYTES.binary` gives, since it would take an hour to play one.
import { crc32 } from "node:zlib";

function head(kind, number) {
  if (number < 24) return [kind + number];
  const digits = [];
  for (let rest = number; rest > 0; rest >>= 8) digits.push(rest & 255);
  return [kind + 23 + digits.length, ...digits];
}

function code(name) {
  const hash = [...Buffer.from(name)].reduce((h, byte) => Math.imul(h ^ byte, 0x01000193), 0x811c9dc5);
  return (hash ^ (hash >>> 16)) & 0xffff;
}

const named = (name) => [code(name) & 255, code(name) >> 8];
const int = (number) => head(0, number);
const float = (number) => [225, ...new Uint8Array(Float32Array.of(number).buffer)];
const text = (words) => [head(64, Buffer.byteLength(words)), ...Buffer.from(words)];
const list = (items) => [head(96, items.length), items];
const variant = (name, ...values) => [head(192, values.length), named(name), values];

function record(fields) {
  const names = Object.keys(fields).sort((a, b) => code(a) - code(b));
  return [head(128, names.length), names.map(named), names.map((name) => fields[name])];
}

// The acts are spread evenly over the ticks. Every 20th is a tilt, and the rest are two-second drags.
// The first `nameCount` rivers have names of the teacher's, as wide as can be.
export function lesson(ticks, actCount, nameCount = 0) {
  let seed = 1;
  const below = (limit) => (seed = (seed * 48271) % 2147483647) % limit;
  const changes = [];
  for (let act = 0; act < actCount; act++) {
    const add = (change) => changes.push([int(Math.floor((ticks * act) / actCount) + changes.length), change]);
    if (act % 20 === 19) {
      add(variant("tilt", variant(["north", "east", "south", "west"][Math.floor(act / 20) % 4])));
      continue;
    }

    const tool = variant(["raise", "harden", "soften", "dig", "storm"][act % 5]);
    const [x, y, east, south] = [60 + below(136), 50 + below(92), below(9) / 2 - 2, below(9) / 2 - 2];
    for (let k = 0; k < 33; k++) {
      const points = [0, 0.25, 0.5, 0.75, 1].map((share) => k + share)
        .map((steps) => record({ x: float(x + east * steps), y: float(y + south * steps) }));
      add(variant("stroke", record({ tool, path: list(points), seconds: float(0.06) }), int(k ? 0 : 1)));
    }
  }

  const length = int(ticks + changes.length);
  const own = Array.from({ length: nameCount }, (_, river) => [int(river), text(`${river}`.padStart(16, "Ŵ"))]);
  const names = record({ own: list(own.flat()) });
  const script = record({ island: int(13), length, acts: list(changes.flat()), shown: length, names });
  const [body, checksum] = [Buffer.from(script.flat(Infinity)), Buffer.alloc(4)];
  checksum.writeUInt32LE(crc32(body));
  return Buffer.concat([Buffer.from("Rivers Stealing Rivers, lesson 1\n"), checksum, body]);
}
