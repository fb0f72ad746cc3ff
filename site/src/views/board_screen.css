.overview { align-items: stretch }
