#!/usr/bin/env python3
"""Drives the built page in Chromium, for what a page test can't do. That has no ears, a US keyboard,
and no eye for color or motion."""
import fcntl, functools, http.server, json, os, shutil, signal, subprocess, tempfile, threading

# The page gets a frame only when it's given one, so nothing here depends on the machine's speed.
FAKES = """
let waiting = new Map(), ids = 0, now = 0;
window.requestAnimationFrame = f => (waiting.set(++ids, f), ids);
window.cancelAnimationFrame = id => waiting.delete(id);
window.run = async count => {
  for (let i = 0; i < count; i++) {
    const due = [...waiting.values()];
    waiting.clear();
    now += 50;
    due.forEach(f => f(now));
    await new Promise(done => setTimeout(done));
  }
};
window.notes = 0;
OscillatorNode.prototype.start = () => notes++;
OscillatorNode.prototype.stop = () => {};
window.all = css => [...document.querySelectorAll(css)];
"""


class Page:
    def __init__(self, profile):
        # Chromium reads its commands from descriptor 3, and answers on 4.
        (their_in, commands), (answers, their_out) = os.pipe(), os.pipe()
        ends = [fcntl.fcntl(end, fcntl.F_DUPFD, 10) for end in (their_in, their_out)]
        program = os.environ.get("CHROME_PATH") or shutil.which("chromium") or "google-chrome"
        self.process = subprocess.Popen(
            [program, "--headless", "--no-sandbox", "--remote-debugging-pipe", f"--user-data-dir={profile}"],
            preexec_fn=lambda: (os.dup2(ends[0], 3), os.dup2(ends[1], 4)),
            close_fds=False, stderr=subprocess.DEVNULL)
        for end in ends + [their_in, their_out]:
            os.close(end)
        self.commands, self.answers, self.session = open(commands, "wb", 0), open(answers, "rb"), {}
        target = self.send("Target.createTarget", url="about:blank")
        self.session = self.send("Target.attachToTarget", flatten=True, **target)
        self.send("Page.enable")
        self.send("Page.addScriptToEvaluateOnNewDocument", source=FAKES)

    def receive(self, is_wanted):
        while True:
            message = json.loads(b"".join(iter(lambda: self.answers.read(1) or exit("Chromium quit"), b"\0")))
            if is_wanted(message):
                return message

    def send(self, method, **params):
        self.commands.write(json.dumps(dict(self.session, id=1, method=method, params=params)).encode() + b"\0")
        return self.receive(lambda message: "id" in message)["result"]

    def ask(self, code):
        answer = self.send("Runtime.evaluate", expression=code, awaitPromise=True, returnByValue=True)
        assert "exceptionDetails" not in answer, answer
        return answer["result"].get("value")

    def open(self):
        self.send("Page.navigate", url=address)
        self.receive(lambda message: message.get("method") == "Page.loadEventFired")
        while not self.ask("run(1).then(() => all('.ticket').length)"):
            pass

    def set_off(self):
        while not self.ask("all('.ticket')[0]?.click(), run(2).then(() => all('.pad').length)"):
            pass

    def key(self, kind, key, code, **more):
        """Sends a key's event, and returns the buttons that are then held down."""
        self.send("Input.dispatchKeyEvent", type=kind, key=key, code=code, **more)
        return self.ask("run(1).then(() => all('.down').map(button => button.ariaLabel))")


def expect(found, wanted, what):
    if found != wanted:
        failures.append(f"{what}: found {found}, and not {wanted}")


def test_the_key_marked_with_a_letter(page):
    page.set_off()
    for keyboard, key, code, held in [
        ("French", "a", "KeyQ", ["Lean left"]), ("French", "q", "KeyA", ["Lean left"]),
        ("French", "w", "KeyZ", ["Stop short"]), ("Russian", "ф", "KeyA", ["Lean left"]),
        ("Colemak", "s", "KeyD", ["Crouch"]), ("US", "q", "KeyQ", []), ("US", "z", "KeyZ", []),
        ("US", "D", "KeyD", ["Lean right"]), ("Dvorak", "e", "KeyD", ["Take back"]),
        ("Dvorak", "d", "KeyH", ["Lean right"]), ("Russian", "у", "KeyE", ["Take back"]),
    ]:
        expect(page.key("keyDown", key, code), held, f"{keyboard} {key}")
        expect(page.key("keyUp", key, code), [], f"{keyboard} {key}, let go")


def test_any_key_in_any_position(page):
    page.set_off()
    shown = dict(page.ask("all('.shape button').map(b => [b.querySelector('.key').textContent, b.ariaLabel])"))
    expect(sorted(shown), list("ADESW"), "the buttons' letters")
    for position in "WASDEQZ":
        for key in list("wasdeWASDEqQzф") + ["Dead"]:
            button = shown.get(key.upper()) or shown.get(position)
            held, what = [button] if button else [], f"{key} where a US keyboard has {position}"
            expect(page.key("keyDown", key, "Key" + position), held, what)

            # Shift or Caps Lock changes what it types, as it repeats and as it's let go.
            expect(page.key("keyDown", key.swapcase(), "Key" + position, autoRepeat=True), held, what + ", held")
            expect(page.key("keyUp", "?", "Key" + position), [], what + ", let go")


def test_two_keys_for_one_button(page):
    page.set_off()
    page.key("keyDown", "a", "KeyQ")
    page.key("keyDown", "q", "KeyA")
    expect(page.key("keyUp", "Q", "KeyA"), ["Lean left"], "one of two keys, let go")
    expect(page.key("keyUp", "A", "KeyQ"), [], "both keys, let go")


def test_the_bell_sounds_during_news(page):
    def run_until(ms):
        page.ask(f"run(({ms} - (60000 - all('progress')[0].value)) / 50)")
        return page.ask("[all('.commentary')[0].textContent.trim(), notes]")

    page.set_off()
    run_until(11_800)
    page.key("keyDown", "ArrowUp", "ArrowUp")
    said, notes = run_until(14_950)
    expect(said, "Tiny didn’t fit.", "before the bell")
    expect(run_until(15_000), [said, notes + 2], "the bell's two notes")


def test_reduced_motion_only_stills_the_first_screen(page):
    def look(motion):
        page.send("Emulation.setEmulatedMedia", features=[dict(name="prefers-reduced-motion", value=motion)])
        moving = page.ask("all('.wobble, .chime').map(part => part.getAnimations().length)")
        form = page.ask("""all('.busy-day, .busy-day *').map(part => {
          part.getAnimations().forEach(transition => transition.finish());
          const {color, backgroundColor, borderColor} = getComputedStyle(part);
          return [part.getBoundingClientRect().toJSON(), color, backgroundColor, borderColor];
        })""")
        return moving, form

    page.ask("all('#day')[0].select()")
    page.send("Input.insertText", text="0")
    refusal = page.ask("all('.busy-day button')[0].click(), run(2).then(() => all('#refusal')[0].textContent)")
    expect(refusal, "A day is a whole number from 1 to 9999.", "the refusal of day 0")
    for width, height in [(320, 568), (1280, 800)]:
        page.send("Emulation.setDeviceMetricsOverride", width=width, height=height, deviceScaleFactor=1, mobile=False)
        moving, form = look("no-preference")
        expect(moving, [1, 1, 1], f"the troupe, Ding and dong! at {width} by {height}")
        expect(look("reduce"), ([0, 0, 0], form), f"reduced motion at {width} by {height}")

    page.send("Emulation.setEmulatedMedia", features=[])
    page.send("Emulation.clearDeviceMetricsOverride")


class Site(http.server.SimpleHTTPRequestHandler):
    def log_message(self, *_):
        pass


signal.signal(signal.SIGALRM, lambda *_: exit("This took over five minutes"))
signal.alarm(300)
server = http.server.ThreadingHTTPServer(("127.0.0.1", 0), functools.partial(Site, directory=os.environ["SITE"]))
threading.Thread(target=server.serve_forever, daemon=True).start()
address, failures = f"http://127.0.0.1:{server.server_port}/", []
with tempfile.TemporaryDirectory(ignore_cleanup_errors=True) as profile:
    page = Page(profile)
    try:
        for test in [value for name, value in globals().items() if name.startswith("test_")]:
            page.open()
            test(page)
    finally:
        page.process.terminate()
        page.process.wait()
exit("\n".join(failures) or None)
