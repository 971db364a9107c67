# Pencil and Paper Processor

Makes worksheets for tracing a tiny processor by hand, and explains wrong answers.
