# Crew Rest Amendment Notifier

An HTTP service on Postgres that recomputes crew diagrams after a timetable amendment, and emails the crew whose rest shrinks below the minimum.
