"""What the player sees, with all of the page's layers and styles together."""
import base64

DECODE = """async text => {
    const png = Uint8Array.from(atob(text), letter => letter.charCodeAt(0));
    const image = await createImageBitmap(new Blob([png]));
    const pen = new OffscreenCanvas(image.width, image.height).getContext("2d");
    pen.drawImage(image, 0, 0);
    const reader = new FileReader();
    reader.readAsDataURL(new Blob([pen.getImageData(0, 0, image.width, image.height).data]));
    await new Promise(done => reader.onload = done);
    return [image.width, reader.result.split(",")[1]];
}"""


class Picture:
    """The window as it is once its fades have ended, leaving out whatever `without` selects."""

    def __init__(self, tab, without="nothing"):
        each = f"for (const it of document.querySelectorAll('{without}')) it.style.visibility"
        tab.run(f"{each} = 'hidden'")
        tab.next_frame()
        tab.run("document.getAnimations().forEach(it => it.finish())")
        png = tab.call("Page.captureScreenshot", optimizeForSpeed=True)["data"]
        tab.run(f"{each} = ''")
        self.width, pixels = tab.run(f"({DECODE})('{png}')")
        self.pixels = base64.b64decode(pixels)

    def at(self, x, y):
        start = 4 * (int(y) * self.width + int(x))
        return tuple(self.pixels[start : start + 3])


def box_of(tab, selector):
    return tab.run(f"document.querySelector('{selector}').getBoundingClientRect().toJSON()")


def pixels_round(x, y, reach):
    steps = range(-int(reach), int(reach) + 1)
    return [(x + dx, y + dy) for dx in steps for dy in steps if dx * dx + dy * dy <= reach * reach]


def luminance(color):
    parts = [part / 255 for part in color]
    r, g, b = [p / 12.92 if p <= 0.04045 else ((p + 0.055) / 1.055) ** 2.4 for p in parts]
    return 0.2126 * r + 0.7152 * g + 0.0722 * b


def contrast(one, other):
    """WCAG's ratio, from 1 to 21. It asks for 3 between a shape and what's behind it."""
    dark, light = sorted([luminance(one), luminance(other)])
    return (light + 0.05) / (dark + 0.05)
