// Reads colors from screenshots. A color is a number such as 0xffc857.
import { inflateSync } from "node:zlib"

// Small letters are only drawn in their full color on a sharp screen.
export const sharpness = 2

// Decodes one of Chromium's screenshots, and returns a function that lists the colors in a box,
// or in all of it.
export function readPng(png) {
  const [width, height, depth] = [png.readUInt32BE(16), png.readUInt32BE(20), png[25] === 6 ? 4 : 3]
  const chunks = []
  for (let at = 8; at < png.length; at += 12 + png.readUInt32BE(at)) {
    if (png.toString("latin1", at + 4, at + 8) !== "IDAT") continue
    chunks.push(png.subarray(at + 8, at + 8 + png.readUInt32BE(at)))
  }

  // Each row begins with the number of the guess that its bytes are differences from.
  const bytes = inflateSync(Buffer.concat(chunks)), stride = 1 + width * depth
  for (let row = 0; row < bytes.length; row += stride) {
    for (let at = row + 1; at < row + stride; at++) {
      const left = at - row > depth ? bytes[at - depth] : 0
      const up = row > 0 ? bytes[at - stride] : 0
      const corner = row > 0 && at - row > depth ? bytes[at - stride - depth] : 0
      bytes[at] += guess(bytes[row], left, up, corner)
    }
  }

  return (box = { left: 0, top: 0, right: width / sharpness, bottom: height / sharpness }) => {
    const [left, top, right, bottom] = [box.left, box.top, box.right, box.bottom]
      .map(edge => Math.round(edge * sharpness))
    if (left < 0 || top < 0 || right > width || bottom > height) throw new Error("off the screen")
    const colors = []
    for (let y = top; y < bottom; y++) {
      for (let x = left; x < right; x++) colors.push(bytes.readUIntBE(y * stride + 1 + x * depth, 3))
    }

    return colors
  }
}

function guess(kind, left, up, corner) {
  if (kind < 4) return kind === 0 ? 0 : kind === 1 ? left : kind === 2 ? up : (left + up) >> 1
  const [a, b, c] = [up - corner, left - corner, left + up - 2 * corner].map(Math.abs)
  return a <= b && a <= c ? left : b <= c ? up : corner
}

function luminance(color) {
  const [red, green, blue] = [color >> 16, (color >> 8) & 255, color & 255]
    .map(part => part / 255)
    .map(part => (part <= 0.04045 ? part / 12.92 : ((part + 0.055) / 1.055) ** 2.4))
  return 0.2126 * red + 0.7152 * green + 0.0722 * blue
}

// WCAG's ratio, from 1 to 21.
export function contrast(one, other) {
  const [dark, light] = [luminance(one), luminance(other)].sort((a, b) => a - b)
  return (light + 0.05) / (dark + 0.05)
}

export function commonest(colors) {
  return [...Map.groupBy(colors, color => color)].sort((a, b) => b[1].length - a[1].length)[0][0]
}

// How well the ink in a box stands out from its background.
export function legibility(colors) {
  const paper = commonest(colors)
  return Math.max(...[...new Set(colors)].map(color => contrast(color, paper)))
}
