A workbook.
