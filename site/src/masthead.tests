import test_tabs { open_tab }
import ./helpers/csv_files { header }

with test_tabs

test "Save records has every day whatever is chosen, and today's samples" {
  tab = open_tab("/")
  tab.click("Open cage A4")
  tab.click("Weigh a sample today")
  tab.click("Close")
  tab.type("Warmest water", "18")
  tab.click("Save records")
  [saved] = tab.downloads() else panic("one file is saved")
  text = saved.text()
  lines = text.lines()
  expect saved.name == "farm-1.csv" and lines.size == 1 + 6180 and lines[0].ends_with(header)
  expect lines[1] == "2025-07-06,A1,Aegean Standard,93000,12,25.8,29.578,1.48,5,0,"
  weighed_today = lines.filter(line => line.starts_with("2027-01-07,") and not line.ends_with(","))
  expect weighed_today.size == 1 and weighed_today[0].contains(",A4,")
}
