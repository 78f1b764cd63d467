// Measures what's really drawn, from pictures of the screen.

// This runs in the page. It gives each box's different colors, as [red, green, blue].
async function colorsOfPicture(png, boxes) {
  const bytes = Uint8Array.from(atob(png), it => it.charCodeAt(0))
  const picture = await createImageBitmap(new Blob([bytes]))
  const pen = new OffscreenCanvas(picture.width, picture.height)
    .getContext("2d", { willReadFrequently: true })
  pen.drawImage(picture, 0, 0)
  return boxes.map(({ x, y, width, height }) => {
    const area = [x, y, width, height].map(it => Math.max(1, it * devicePixelRatio))
    const pixels = new Set(new Uint32Array(pen.getImageData(...area).data.buffer))
    return [...pixels].map(it => [it & 255, it >> 8 & 255, it >> 16 & 255])
  })
}

export async function colorsIn(tab, boxes) {
  const { data } = await tab.send("Page.captureScreenshot")
  return tab.run(colorsOfPicture, data, boxes)
}

export const boxesOf = selector =>
  [...document.querySelectorAll(selector)].map(it => it.getBoundingClientRect().toJSON())

function luminance(color) {
  const [red, green, blue] =
    color.map(it => it / 255).map(it => it <= 0.04045 ? it / 12.92 : ((it + 0.055) / 1.055) ** 2.4)
  return 0.2126 * red + 0.7152 * green + 0.0722 * blue
}

// Between the lightest and the darkest, as WCAG has it.
export function contrast(colors) {
  const levels = colors.map(luminance).sort((a, b) => a - b)
  return (levels.at(-1) + 0.05) / (levels[0] + 0.05)
}
