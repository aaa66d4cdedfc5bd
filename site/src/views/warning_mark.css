.warning-mark {
  position: absolute;
  top: var(--warning-inset, 3px);
  right: 3px;
  min-width: 16px;
  padding: 0 4px;
  border-radius: 8px;
  background: var(--alarm);
  color: white;
  font-size: 11px;
  font-weight: 700;
  line-height: 16px;
  text-align: center;
}
