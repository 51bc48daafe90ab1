"""Opens the built page with forced colors, which a page test can't turn on, and reads its pixels."""
from .chromium import open_page


def open_with_forced_colors(theme):
    """A first visit, in the "light" or the "dark" theme."""

    def prepare(page):
        page.add_script("looker.js")
        page.call("Emulation.setDeviceMetricsOverride", width=1280, height=800, deviceScaleFactor=2, mobile=False)
        media = {"forced-colors": "active", "prefers-color-scheme": theme, "prefers-reduced-motion": "reduce"}
        page.call("Emulation.setEmulatedMedia", features=[{"name": name, "value": media[name]} for name in media])

    return open_page(prepare)


def look(page, measure, selector):
    """Takes a screenshot, and gives it to one of looker.js's measures."""
    return page.apply(f"looker.{measure}", page.call("Page.captureScreenshot")["data"], selector)
