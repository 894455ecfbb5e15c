"""A million facts for the large scripts. Their 20,000 topics form one long loop."""
ITEMS, TOPICS = 220_000, 20_000


def write_lines(name, lines):
    with open(name, "w", encoding="utf-8") as file:
        file.write("\n".join(lines))


def author(item):
    return f"хүн{item % 999}" if item % 5 < 3 else ""


facts = [f"сэдэв{topic}\tbroader\tсэдэв{(topic + 1) % TOPICS}" for topic in range(TOPICS)]
facts.append("ном0\ttext\t" + "үг" * 1_000_000)
for item in range(ITEMS):
    facts += [f"ном{item}\ttitle\tГарчиг {item}", f"ном{item}\tgrade\t{item % 12}"]
    facts += [f"ном{item}\ttopic\tсэдэв{(item + step) % TOPICS}" for step in (0, 7)]
    if author(item):
        facts.append(f"ном{item}\tauthor\t{author(item)}")
