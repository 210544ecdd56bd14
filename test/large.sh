#!/bin/sh
# Runs each command on a year of a busy office: 240 days of 960 visits, at 20 desks.
set -eu

# Every 10 minutes, 20 visitors arrive. Four speak Somali, and are called half an hour later than
# the rest. Only three of those four get an interpreter.
mkdir logs
awk '
function at(m) { return sprintf("%s %02d:%02d", date, m / 60, m % 60) }
BEGIN {
  T = "logs/tickets.csv"; D = "logs/desks.csv"; I = "logs/interpreters.csv"
  print "time,event,ticket,service,language,desk,replaces" > T
  print "time,event,desk,ticket,service" > D
  print "time,event,interpreter,ticket,language" > I
  for (day = 0; day < 240; day++) {
    date = sprintf("2026-%02d-%02d", 1 + day / 20, 1 + day % 20)
    for (desk = 0; desk < 20; desk++) {
      service = "service" desk % 4
      print at(480) ",opened," desk ",," service > D
      if (desk < 3) print at(480) ",on,I" desk ",,Somali" > I
      for (m = 480; m < 960; m += 10) {
        ticket = desk "-" m
        call = m + (desk < 4 ? 50 : 20)
        print at(m) ",issued," ticket "," service "," (desk < 4 ? "Somali" : "") ",," > T
        print at(call) ",called," ticket ",,," desk "," > T
        print at(call + 1) ",started," desk "," ticket "," > D
        print at(call + 10) ",finished," desk "," ticket "," > D
        if (desk < 3) print at(call) ",assigned,I" desk "," ticket "," > I
        if (desk < 3) print at(call + 10) ",released,I" desk ",," > I
      }
    }
  }
}'

expect_equal() {
  [ "$1" = "$2" ] || { echo "expected '$2', but got '$1'"; exit 1; }
}

"$PROGRAM" languages logs > out
expect_equal "$(awk '$1 == "English" { print $2, $3, $6, $12, $13 }' out)" "184320 21.0 0.0 0 0"
expect_equal "$(awk '$1 == "Somali" { print $2, $3, $6, $12, $13 }' out)" "46080 51.0 30.0 45120 11520"

"$PROGRAM" early-calls logs > out
expect_equal "$(grep -c 'served without an interpreter' out)" 11520

"$PROGRAM" visits logs > out
expect_equal "$(grep -c finished out)" 230400

"$PROGRAM" stretches logs --csv > out
expect_equal "$(tr -d '"' < out | awk -F, 'NR > 1 { sum += $7 } END { print sum }')" \
  $((184320 * 21 + 46080 * 51))

# With seconds, where each call comes two seconds before or after its desk's last visitor finishes.
mkdir timed
cp logs/interpreters.csv timed
sed 's/,/:10,/; 1s/:10//' logs/desks.csv > timed/desks.csv
sed '2,$s/,/:12,/; s/\(:[024]0\):12,called/\1:08,called/' logs/tickets.csv > timed/tickets.csv
"$PROGRAM" stretches timed --csv > timed_out
cmp out timed_out

# The interpreters are idle until 08:50, and busy from then until the last row, at 16:50. So a Somali
# minute is short unless it's one of the 600 before 08:50, or one of the 144 with an interpreter.
short=$((192 * 51 - 600 - 144))
staffing_totals() {
  "$PROGRAM" staffing logs "$@" > out
  awk 'NR > 1 { uncovered += $(NF - 7); held += $(NF - 6); busy += $(NF - 5); early += $(NF - 2)
                on_duty += $(NF - 1); idle += $NF }
       END { print NR - 1, uncovered, held, busy, early, on_duty, idle }' out
}

expect_equal "$(staffing_totals)" "9 0 0 $((240 * short)) 11520 $((240 * 1590)) $((240 * 150))"

# The hour from noon has ten fours in the queue, five at a time, and one who's called as it begins.
expect_equal "$(awk '$2 == "12:00" { print $3, $4, $9 }' out)" "240 $((240 * 41)) 21"

expect_equal "$(staffing_totals --by date --from 2026-03-01 --to 2026-04-10)" \
  "$((30 * 9)) 0 0 $((30 * short)) $((30 * 48)) $((30 * 1590)) $((30 * 150))"

# Everyone stood in line for their ticket: 15 minutes if they speak Somali, and 5 if not.
mkdir noted
cp logs/desks.csv logs/interpreters.csv noted
awk -F, '
NR == 1 { print $0 ",arrived"; next }
$2 != "issued" { print $0 ","; next }
{ m = substr($1, 12, 2) * 60 + substr($1, 15, 2) - ($5 == "Somali" ? 15 : 5)
  printf "%s,%s %02d:%02d\n", $0, substr($1, 1, 10), m / 60, m % 60 }
' logs/tickets.csv > noted/tickets.csv
"$PROGRAM" languages noted > out
expect_equal "$(awk '$1 == "English" { print $2, $3, $6, $13 }' out)" "184320 26.0 0.0 0"
expect_equal "$(awk '$1 == "Somali" { print $2, $3, $6, $13 }' out)" "46080 66.0 40.0 11520"
