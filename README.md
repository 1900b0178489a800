# rangepicker
A calendar for choosing a first and last day, which shows ahead of each click which dates can still complete an allowed range.
