import ./stories { day_of }

fn rows_of(stories: [Str]) -> List<Row> {
  rows(stories.map(story => day_of(story)), "English", :hour)
}

test "duty is split at the hour, and stops at the day's last row" {
  story = """
    09:40 on Amal language=Somali;somali
    09:50 issued A1 service=food language=Somali
    09:55 assigned Amal ticket=A1
    10:05 released Amal
    10:05 left A1
    10:10 on Bashir language=Somali
    11:00 opened 1
    """
  expect rows_of([story]) == [
    Row { language: "Somali", when: When { hour: 9 }, counts: Counts { on_duty: 20, idle: 15 } },
    Row { language: "Somali", when: When { hour: 10 }, counts: Counts { on_duty: 110, idle: 105 } },
  ]
}

test "the office's language, and a shift with no minutes, get no row" {
  story = """
    09:00 on Amal language=ENGLISH
    09:10 on Lucia language=Spanish
    09:10 off Lucia
    09:30 on Bashir language=Somali
    """
  expect rows_of([story]).is_empty()
}

test "a visit counts once in each of its hours, and the peak is of one minute of one day" {
  story = """
    22:58 issued A1 service=food language=Somali
    23:10 issued A2 service=food language=Somali
    23:20 left A1
    23:20 issued A3 service=food language=Somali
    23:59 left A2
    """
  counts = rows_of([story, story]).map(row => row.counts)
  expect counts == [
    Counts { days: 2, visits: 2, uncovered: 4, peak: 1 },
    Counts { days: 2, visits: 6, uncovered: 2 * (20 + 49 + 39), peak: 2 },
  ]
}

test "languages go by their short minutes in all, and then by name in any case" {
  story = """
    08:00 on Amal language=Éwé;Zulu;dari;Arabic
    08:30 off Amal
    09:00 issued A1 service=food language=Hmong
    09:03 left A1
    09:58 issued A2 service=food language=Somali
    10:02 left A2
    """
  expect rows_of([story]).map(row => "{row.language} {row.when.hour}")
    == ["Somali 9", "Somali 10", "Hmong 9", "Arabic 8", "dari 8", "Zulu 8", "Éwé 8"]
}
