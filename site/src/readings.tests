// How the page tests read what the page shows.
import test_tabs { BrowserTab, css }
import ./rules/acrobats { Acrobat }

// All of the text in whatever this selector matches, which is "" if that's nothing.
pub fn text(tab: BrowserTab, selector: Str) -> Text { tab.texts(css(selector)).join("") }

// The time on the walk's own clock, by the bar that counts the visitor's patience down.
pub fn walk_ms(tab: BrowserTab) -> Int { on_the_bar(tab, "max") - on_the_bar(tab, "value") }

fn on_the_bar(tab: BrowserTab, attribute: Str) -> Int {
  (tab.attribute(css("progress"), attribute) else "").to_int() else panic("there's no bar")
}

// Where an acrobat is drawn within the pyramid.
pub fn spot(tab: BrowserTab, name: Str) -> Text {
  style = tab.attribute(css("[data-acrobat={name}]"), "style") else panic("{name} isn't aboard")
  (_, numbers) = style.cut('(')
  (numbers else "").cut(')').0.replace("px", "")
}

pub fn spots(tab: BrowserTab) -> List<Text> { Acrobat.all.map(one => spot(tab, one.name)) }

// How far steering and sway have carried an acrobat to the right.
pub fn carried(tab: BrowserTab, name: Str) -> F64 {
  transform = tab.attribute(css("g:has(> [data-acrobat={name}])"), "transform") else ""
  transform.replace("translate(", "").cut(' ').0.to_float() else panic("{name} isn't drawn")
}

// How large something is drawn. The troupe is at 1, and whatever is nearer is larger.
pub fn nearness(tab: BrowserTab, selector: Str) -> F64 {
  transform = tab.attribute(css(selector), "transform") else ""
  (transform.cut_text("scale(").1 else "").cut(')').0.to_float()
    else panic("{selector} has no scale")
}

// The acrobats who have a mark of this kind: "misfit", "trembling" or "fallen".
pub fn marked(tab: BrowserTab, mark: Str) -> List<Text> {
  Acrobat.all.map(one => "{one.name}").filter(name => tab.count(css("[data-{mark}={name}]")) > 0)
}

pub fn scales(tab: BrowserTab) -> List<Int> {
  tab.texts(css(".scale"))
    .map(scale => scale.cut(' ').0.to_int() else panic("a scale has no number"))
}
