#!/usr/bin/env python3
# Has Chromium print the built server's notice on A4. A scene can measure the notice, but can't split
# it into sheets of paper or say how large its type is.
import base64, datetime, json, os, random, re, shutil, subprocess, sys, time, urllib.request, uuid

# Each session is its weekday from 0, its two times in minutes, and its reason if it's called off.
usual = [(0, 840, 1020), (1, 600, 780), (1, 840, 1020), (2, 600, 780), (3, 960, 1140), (4, 600, 780), (5, 600, 780)]
twice_daily = [(day, opens, opens + 135) for day in range(7) for opens in (630, 1290)]


def ordinary(number):
    return f"Workmen will be mending the roof above reading room {number:02} today."[:60]


weeks = {
    "three of seven off": [(*it, "Boiler repairs" if it[0] in (0, 2, 3) else None) for it in usual],
    "all seven off": [(*it, "Boiler repairs") for it in usual],
    "each day's second off": [(*it, ordinary(i) if i % 2 else None) for i, it in enumerate(twice_daily)],
    "all 14 off": [(*it, ordinary(i)) for i, it in enumerate(twice_daily)],
}


# Sixty characters that are as wide as they come, in one word or in words that wrap badly.
def awkward(number):
    letters = ["W", "m", "@", "Щ", "語", "📚", "‱", "o"][number % 8]
    text = [letters * 58, f"a {letters * 54} a", f"{letters * 19} " * 3][number % 3]
    return text[:58] + f"{number:02}"


# The tallest weeks have one day with all the sessions, since each other day needs a line too.
one_day = [(2, 610 + 55 * i, 655 + 55 * i) for i in range(14)]
for name, reason in [("ordinary", ordinary), ("awkward", awkward)]:
    weeks[f"one day, all off, {name}"] = [(*it, reason(i)) for i, it in enumerate(one_day)]
    weeks[f"one day, 13 off, {name}"] = [(*it, reason(i) if i else None) for i, it in enumerate(one_day)]
for count in (28, 54):
    weeks[f"one day, 13 off, a word of {count}"] = [(*it, f"a {'‱' * count} {i}" if i else None) for i, it in enumerate(one_day)]
weeks["one day, all open"] = [(*it, None) for it in one_day]

draw = random.Random(1)
while len(weeks) < 24:
    share_off, reason = draw.random(), draw.choice([ordinary, awkward])
    weeks[f"drawn week {len(weeks)}"] = [
        (draw.randrange(7), opens, closes, reason(i)[-draw.choice([9, 30, 60, 60]) :].strip() if draw.random() < share_off else None)
        for i, (_, opens, closes) in enumerate(one_day[: draw.randint(7, 14)])
    ]

url = os.environ["URL"]
librarian = urllib.request.build_opener(urllib.request.HTTPCookieProcessor())


def call(export, **arguments):
    headers = {"Content-Type": "application/json", "Idempotency-Key": str(uuid.uuid4()), "Origin": url}
    request = urllib.request.Request(f"{url}/_calls/{export}", json.dumps(arguments).encode(), headers)
    return json.load(librarian.open(request))


# Loads the sample, and returns the first Monday of six blank months.
def set_up():
    call("account/sign_in", email="librarian@example.com", password="a-long-password")
    call("sample/load")
    for session in call("timetable/usual"):
        call("timetable/drop_usual", dropped=session)
    today = datetime.date.today()
    months = [divmod(today.year * 12 + today.month + ahead, 12) for ahead in range(2, 8)]
    for year, month in months:
        call("timetable/put_up", month=f"{year}-{month + 1:02}")
    first = datetime.date(months[0][0], months[0][1] + 1, 1)
    return first + datetime.timedelta(-first.weekday() % 7)


def lay_out(monday, sessions):
    for weekday, opens, closes, reason in sessions:
        date = str(monday + datetime.timedelta(weekday))
        slot = {"date": date, "hours": {"opens": opens, "closes": closes}}
        call("planning/add", date=date, opens="%02d:%02d" % divmod(opens, 60), closes="%02d:%02d" % divmod(closes, 60))
        call("ringing/write_in", slot=slot, duty="keyholder", id="sample-0")
        call("ringing/write_in", slot=slot, duty="desk", id="sample-9")
        if reason:
            call("planning/call_off", slot=slot, reason=reason)


class Tab:
    def __init__(self, chromium):
        command = 'exec "$0" --headless --no-sandbox --user-data-dir=profile --remote-debugging-pipe 3<&0 4>&1 >/dev/null 2>&1'
        self.process = subprocess.Popen(["sh", "-c", command, chromium], stdin=subprocess.PIPE, stdout=subprocess.PIPE)
        self.session = {}
        target = self.send("Target.createTarget", url="about:blank")
        self.session = self.send("Target.attachToTarget", flatten=True, **target)

    def send(self, method, **params):
        self.process.stdin.write(json.dumps({"id": 1, "method": method, "params": params, **self.session}).encode() + b"\0")
        self.process.stdin.flush()
        while True:
            message = json.loads(b"".join(iter(lambda: self.process.stdout.read(1) or b"\0", b"\0")))
            if "id" in message:
                return message["result"]

    def evaluate(self, script):
        return self.send("Runtime.evaluate", expression=script, returnByValue=True)["result"].get("value")


def wait_until(is_ready):
    for _ in range(600):
        if is_ready():
            return
        time.sleep(0.1)
    sys.exit("gave up waiting")


# The size in points of the smallest text that gives a session's hours.
smallest_hours = """Math.min(...[...document.querySelectorAll('.notice dd *')]
  .filter(it => [...it.childNodes].some(part => part.data?.includes(' – ')))
  .map(it => parseFloat(getComputedStyle(it).fontSize) * 0.75), 99)"""

# How many points tall the notice is, unstretched, at the size that notice_fit.stet worked out for it.
fitted_height = """(() => {
  const notice = document.querySelector('.notice')
  notice.style.minHeight = 0
  const ems = notice.offsetHeight / parseFloat(getComputedStyle(notice).fontSize)
  return ems * parseFloat(notice.style.getPropertyValue('--type-size'))
})()"""


# The margins are half an inch, which is a little more than Chromium's own.
def faults_in_print(tab, monday, sessions):
    tab.send("Page.navigate", url=f"{url}/?week={monday}")
    wait_until(lambda: tab.evaluate(f"location.search == '?week={monday}' && document.readyState == 'complete'"))
    margins = {f"margin{side}": 0.5 for side in ("Top", "Bottom", "Left", "Right")}
    pdf = base64.b64decode(tab.send("Page.printToPDF", paperWidth=8.27, paperHeight=11.69, **margins)["data"])
    pages, text = len(re.findall(rb"/Type /Page\b", pdf)), tab.evaluate("document.body.innerText")
    if pages != 1:
        yield f"it has {pages} pages"
    if tab.evaluate(smallest_hours) < 16:
        yield f"some hours are {tab.evaluate(smallest_hours)} points"
    if tab.evaluate("[...document.querySelectorAll('html, .notice, .notice *')].some(it => it.scrollWidth > it.clientWidth + 1)"):
        yield "something is too wide"
    for expected in ["Sample hours"] + [it[3] for it in sessions if it[3]]:
        if expected not in text:
            yield f"it doesn't say {expected}"
    if tab.evaluate(fitted_height) > 720:
        yield "it's taller than notice_fit.stet adds up to"


def main():
    chromium = os.environ.get("CHROME_PATH") or shutil.which("chromium")
    if not chromium:
        return print("Chromium isn't here", file=open(os.environ["SKIP_FILE"], "w"))

    settings = {**os.environ, "ADMIN_EMAIL": "librarian@example.com", "ADMIN_PASSWORD": "a-long-password"}
    tab = Tab(chromium)
    server = subprocess.Popen([os.environ["PROGRAM"]], env=settings, stdout=open("log", "w"), stderr=subprocess.STDOUT)
    try:
        wait_until(lambda: "listening on" in open("log").read())
        tab.send("Emulation.setEmulatedMedia", media="print")
        tab.send("Emulation.setDeviceMetricsOverride", width=698, height=1026, deviceScaleFactor=1, mobile=False)
        first, faults = set_up(), []
        for number, (name, sessions) in enumerate(weeks.items()):
            monday = first + datetime.timedelta(weeks=number)
            lay_out(monday, sessions)
            faults += [f"{name}: {fault}" for fault in faults_in_print(tab, monday, sessions)]
        return "\n".join(faults) or None
    finally:
        for process in (tab.process, server):
            process.terminate()
            process.wait()


if __name__ == "__main__":
    sys.exit(main())
