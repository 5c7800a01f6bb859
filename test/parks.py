# Writes the parks that the scripts here run on. Days count from a park's `today`, and times are
# minutes since midnight. A `title` is a show and a role, as in "Cove,Mate".
import datetime, os

HEADERS = {
    "roles": "show,role,lapse_days",
    "performers": "performer,show,role",
    "changes": "id,date,show,role,note",
    "log": "id,date,kind,status,performer,show,role,changes",
    "schedule": "date,start,end,show,role,performer",
    "rehearsals": "date,start,end,show,role,performer",
}


def write_rows(folder, name, rows):
    with open(f"{folder}/{name}.csv", "w") as file:
        file.write("\n".join([HEADERS[name], *rows]) + "\n")


class Park:
    def __init__(self, today):
        self.today = datetime.date.fromisoformat(today)
        self.rows = {name: [] for name in HEADERS if name != "rehearsals"}

    def date(self, day):
        return self.today + datetime.timedelta(day)

    def role(self, title):
        self.rows["roles"].append(f"{title},30")

    def performer(self, name, title):
        self.rows["performers"].append(f"{name},{title}")

    def change(self, id, day, title, note):
        self.rows["changes"].append(f"{id},{self.date(day)},{title},{note}")

    def completed(self, kind, day, name, title, changes=""):
        log = self.rows["log"]
        log.append(f"{len(log) + 1},{self.date(day)},{kind},completed,{name},{title},{changes}")

    # Adds a row to the schedule, or with `file="rehearsals"`, to the slots.
    def schedule(self, day, start, end, title, name, file="schedule"):
        times = ",".join(f"{minute // 60}:{minute % 60:02}" for minute in (start, end))
        self.rows.setdefault(file, []).append(f"{self.date(day)},{times},{title},{name}")

    def write(self, folder):
        os.makedirs(folder, exist_ok=True)
        for name, rows in self.rows.items():
            write_rows(folder, name, rows)
