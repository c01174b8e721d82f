.unread { margin-bottom: 1rem; }

@media print {
  .unread { display: none; }
}
