// Writers know one another only by name, on the rating form and on a sheet.
