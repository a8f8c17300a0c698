"""Writes the parsers and samples that bench/time.sh searches, into the folder that it's given."""
import json
import random
import shutil
import sys
from pathlib import Path

KINDS = 500
WORDS = "id name tags items price note city north été true-ish a/b x".split()


def json_value(rng, depth):
    kind = rng.randrange(10 if depth else 6)
    if kind < 3:
        words = rng.choices(WORDS, k=rng.randint(1, 4))
        return " ".join(words) + rng.choice(["", "", "", "\n", '"'])
    if kind < 5:
        return rng.choice([rng.randint(-99, 99999), round(rng.uniform(0, 500), 2), 2.5e-9])
    if kind < 6:
        return rng.choice([True, False, None])
    if kind < 8:
        return [json_value(rng, depth - 1) for _ in range(rng.randrange(6))]
    return {rng.choice(WORDS): json_value(rng, depth - 1) for _ in range(rng.randrange(7))}


def json_sample(rng):
    size = rng.randint(100, 950)
    while True:
        text = json.dumps(json_value(rng, 4), indent=rng.choice([None, None, 1]))
        if size <= len(text) <= size + 50:
            return text.encode()


# A record is a two-byte kind, a one-byte length and a body, whose first three bytes are its fields.
def records_parser(limits):
    lines = ["buffer tables 0x100000", "r2 = r0", "r3 = r0 + r1", "next:", "if r2 == r3 goto done"]
    lines += ["r7 = r3 - r2", "if r7 < 3 goto bad", "r4 = u16[r2]", "r5 = u8[r2 + 2]"]
    lines += ["r6 = r2 + 3", "r2 = r6 + r5", "if r2 > r3 goto bad", f"if r4 >= {KINDS} goto bad"]

    def search(low, high):
        if high - low == 1:
            lines.append(f"goto kind{low}")
            return
        middle = (low + high) // 2
        lines.append(f"if r4 >= {middle} goto from{middle}")
        search(low, middle)
        lines.append(f"from{middle}:")
        search(middle, high)

    search(0, KINDS)
    for kind, (most, flag, least) in enumerate(limits):
        lines += [f"kind{kind}:", "if r5 < 3 goto bad", "if r5 > 24 goto bad"]
        lines += ["r8 = u8[r6]", f"if r8 > {most} goto bad"]
        lines += ["r8 = u8[r6 + 1]", f"if r8 == {flag} goto next"]
        lines += ["r8 = u8[r6 + 2]", f"if r8 < {least} goto bad"]
        lines += ["r7 = 0", f"copy{kind}:", "r8 = u8[r6 + r7]"]
        lines += [f"u8[tables + {2048 * kind} + r7] = r8", "r7 = r7 + 1"]
        lines += [f"if r7 < r5 goto copy{kind}", "goto next"]
    return "\n".join(lines + ["done:", "accept", "bad:", "reject", ""])


def records_sample(rng, limits):
    sample = b""
    for _ in range(rng.randint(5, 30)):
        kind = rng.randrange(KINDS)
        most, _, least = limits[kind]
        body = bytes([rng.randint(0, most), rng.randrange(256), rng.randint(least, 255)])
        body += rng.randbytes(rng.randrange(10))
        sample += kind.to_bytes(2, "little") + bytes([len(body)]) + body
    return sample


def write_samples(folder, make):
    folder.mkdir(exist_ok=True)
    for number in range(200):
        (folder / f"{number:03}").write_bytes(make())


def main():
    out, examples = Path(sys.argv[1]), Path(__file__).parent.parent / "examples"
    out.mkdir(parents=True, exist_ok=True)
    rng = random.Random(1)
    shutil.copy(examples / "postcard.asm", out)
    shutil.copytree(examples / "samples", out / "postcard", dirs_exist_ok=True)
    shutil.copy(examples / "json.asm", out)
    write_samples(out / "json", lambda: json_sample(rng))
    limits = [(rng.randint(50, 250), rng.randrange(256), rng.randint(1, 60)) for _ in range(KINDS)]
    (out / "records.asm").write_text(records_parser(limits))
    write_samples(out / "records", lambda: records_sample(rng, limits))


main()
